# Rendezvous Drain Server
A TCP server that tells clients which node of a fleet owns a key, and lets an operator retire nodes a step at a time. Each node gets a share of the keys in proportion to its weight. Lowering a node's weight moves some of its keys to other nodes, and moves no other key.

## Running it
    stet build
    export OPERATOR_TOKEN=$(od -An -N16 -tx1 /dev/urandom | tr -d ' ')
    tmp/main --listen 127.0.0.1:7000 --data data &

Once it prints `listening on`, set up a fleet and drain a node, here from bash:

    exec 3<>/dev/tcp/127.0.0.1/7000
    ask() { echo "$*" >&3; head -n 1 <&3; }

    ask AUTH $OPERATOR_TOKEN                      # OK
    ask INIT cache-a=100 cache-b=100 cache-c=200  # OK
    ask TRACK user:{1..1000}                      # OK 1000
    ask OWNER user:1                              # OK cache-c
    ask DRAIN cache-c 100  # OK step=1 node=cache-c from=200 to=100 moved=171 kept=329 tracked=1000
    ask DRAIN cache-c 0    # OK step=2 node=cache-c from=100 to=0 moved=329 kept=0 tracked=1000
    ask OWNER user:1                              # OK cache-a

Your owners and counts will differ, since INIT makes a new secret for the hash. **The data folder holds that secret, so keep it private and back it up.** Without it, the same fleet would have different owners. After the first start, set `DATA_THERE=1`, and the server will refuse to start if the folder is empty. The token has to be one word of up to 2,043 bytes, or the server won't start. The connection isn't encrypted, so send the token only over a network that you trust.

To upgrade, stop the old build with SIGTERM. After a crash, a different build won't start on the folder until the old one has been started and stopped, or you set `DATA_NEW_RULES=1` for one start. A build that saved its snapshots whole won't start on a folder that this one has used, so copy the folder first if you may go back.

If you limit its memory, allow 128 MB for a million tracked keys. Below about 80 MB, TRACK stops short of a million. Don't lower the limit of a server that has them: below about 52 MB it refuses steps, and below 40 MB it may cut off any request. Steps are counted one at a time, which takes about 17 bytes for each tracked key. There's room for about 10 connections for each MB of the limit, and any more get `try_later`.

## The protocol
A request is one line of words, and its reply is `OK …` or `ERR reason`. A listing is `OK n` followed by n lines. You can send many requests without waiting, and the replies come in order. Read them as you go, or after every 1,000 or so: the server stops reading from a client whose replies have piled up, and cuts it off after a minute.

| Request | Who | Reply |
|-|-|-|
| `OWNER key` | anyone | `OK node` |
| `AUTH token` | anyone | `OK`, and the connection is now an operator's |
| `INIT node=weight …` | operator | `OK`. This sets the fleet, once. Nodes can't be added later |
| `NODES` | operator | A listing of `node weight` |
| `TRACK key …`, `UNTRACK key …` | operator | `OK n`, where n keys are now tracked |
| `DRAIN node weight` | operator | `OK` and the step, as above. The new weight has to be lower, and it can't be raised again |
| `STEPS [after]` | operator | A listing of the first 100 steps after that number |

A step counts only the tracked keys, so track all of your keys or a fair sample. `moved` is how many left the node, `kept` is how many it still owns, and `tracked` is how many there are on all nodes.

A key is up to 1,024 bytes, with no ASCII whitespace. A node's name is up to 64 ASCII letters, digits and `.:-_`, and its weight is a whole number from 0 to 1,000,000. There can be 1,000 nodes and a million tracked keys. A line is up to 2 KiB, or 128 KiB for an operator.

| Reason | Meaning |
|-|-|
| `unknown_command`, `bad_token`, `line_too_long` | The server also closes the connection |
| `bad_arguments`, `bad_key`, `bad_name`, `bad_weight`, `duplicate_node` | The request is malformed |
| `too_many_nodes`, `too_many_keys` | It would pass a limit above |
| `not_operator` | Send AUTH first |
| `no_fleet`, `fleet_exists` | INIT hasn't been sent yet, or already has |
| `unknown_node`, `not_lower` | DRAIN didn't name a node, or a lower weight for it |
| `no_live_node` | Every weight would be zero |
| `try_later` | The server is short of disk or memory, is full, or is stopping |
| `outcome_unknown` | The change may have been saved. After any other error, nothing has changed |

After `outcome_unknown` or no reply, it's safe to send the request again. If a DRAIN then gets `not_lower`, STEPS shows what was taken.

## What's proved
A node's score is `weight / -ln(u)`, where u is a SipHash of the node and the key, as a fraction. That formula is only tested. The rules below hold for every fleet, secret and key, with the real floating-point arithmetic. They say nothing of a request that's stopped partway, as by a memory limit.

**Owners**
- The fraction is strictly between 0 and 1. Every score is finite, given that the logarithm is in its expected range, which isn't proved but is checked on every call.
- A key's owner is the live node with the best score. It's never a node at weight zero, and a fleet always has a live node.
- OWNER is answered with an error, or with the owner of the key that was sent. That each line gets one reply, and that it's up to date, is only tested. OWNER, TRACK and UNTRACK all give the whole key to the same hash function. That the hash then reads all of it is only tested.
- Lowering a node's weight never raises its score or changes another's. No command changes a key's owner, except a step that drains that owner.

**Commands**
- The saved state accepts a first INIT, any UNTRACK after that, a TRACK that stays within a million keys, and a step that lowers a weight and leaves a live node. A refused command changes nothing.
- TRACK adds just its keys, and UNTRACK removes just its keys. A step sets the weight that was asked for, leaves the other weights alone, and is added to the steps that STEPS pages through.
- A step's `moved` is exactly how many keys changed owner, and `kept` how many the node still owns, of those that were tracked when its count began. If another step is taken meanwhile, that count isn't used. The one line that runs the count on another thread is only tested.
- A step is counted only when it's that step's turn. That just one has a turn at a time is only tested.
- The saved state never holds back a counted step or an UNTRACK to save memory. That there's room to count the step is only tested.

**Access and secrets**
- A connection can't change anything until the token check has accepted its token, and no other code sends the state a command.
- A new fleet's secret is 16 bytes from the system's random source.
- A reply is `OK`, one of the fixed errors, an owner's name, or text that's made from counts, steps and weights alone. Owners and counts depend on the secret, as they have to.
- While it serves, the program's own code prints only `listening on`, and has just one log line, which follows a failure of the state machine. What that line says, and what `main`, the libraries or a panic log, is only tested.

The proofs stop at Stet's libraries: the listener, the token check, SipHash, and the state machine that saves each command and joins a connection to the state. That `main` gives the state machine the proved functions is only tested, and so is writing the state to a snapshot and reading it back.

## What's only tested
- Parsing INIT, AUTH, NODES and STEPS, that a well-formed DRAIN is parsed, which error a request gets, that NODES and STEPS need the token, and the wording of steps and listings.
- That the parts fit together. Generated requests and restarts run on the whole server and on a plain model, and other tests have operators and clients act at the same time.
- That shares follow the weights, and that hashes and owners match a separate implementation's.
- That owners, steps and tracked keys survive restarts, and that a step survives crashes, power failures and a full disk whole or not at all.
- That data folders from the build of 2027-01-07, in src/old_data, still give the same owners, tracked keys and steps.
- That a wrong token is refused, and that two servers with different tokens and secrets write the same log. Other users can't read the data folder's files.
- The limits on a line's length, on a silent or slow connection, and on a shutdown.
- That strangers who flood the server under a memory limit don't cut off an operator or a client who's already connected.
- That an operator can drain and UNTRACK after TRACK has used all the memory that it may, and that a snapshot can then be saved and read back. That after a restart with a lower limit, a step is taken or refused, and clients are still answered.

`stet test --scripts` runs all of those. slow/slowest_step.py is run by hand.

## Speed
On a 4-core machine, one client got about 250,000 answers a second with 10 nodes, and 15,000 with 1,000. With a million tracked keys, the server used about 65 MB, and a step in a fleet of equal weights took under a second. A step took 55 s when one of 1,000 nodes owned nearly all the keys, and up to 104 s if their names had 64 bytes. Steps are counted on another thread, so clients waited under 10 ms throughout.
