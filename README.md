# Rendezvous Drain Server
A TCP server that tells clients which node of a fleet owns a key, and lets an operator retire nodes a step at a time. Each node gets a share of the keys in proportion to its weight. Lowering a node's weight moves some of its keys to other nodes, and moves no other key.

## Running it
    stet build
    export OPERATOR_TOKEN=$(od -An -N16 -tx1 /dev/urandom | tr -d ' ')
    tmp/main --listen 127.0.0.1:7000 --data data &

Once it prints `listening on`, set up a fleet and drain a node, here from bash:

    exec 3<>/dev/tcp/127.0.0.1/7000
    ask() { echo "$*" >&3; head -n 1 <&3; }

    ask AUTH $OPERATOR_TOKEN                      # OK
    ask INIT cache-a=100 cache-b=100 cache-c=200  # OK
    ask TRACK user:{1..1000}                      # OK 1000
    ask OWNER user:1                              # OK cache-c
    ask DRAIN cache-c 100  # OK step=1 node=cache-c from=200 to=100 moved=171 kept=329 tracked=1000
    ask DRAIN cache-c 0    # OK step=2 node=cache-c from=100 to=0 moved=329 kept=0 tracked=1000
    ask OWNER user:1                              # OK cache-a

Your owners and counts will differ, since INIT makes a new secret for the hash. **The data folder holds that secret, so keep it private and back it up.** Without it, the same fleet would have different owners. The connection isn't encrypted, so send the token only over a network that you trust.

## The protocol
A request is one line of words, and its reply is `OK …` or `ERR reason`. A listing is `OK n` followed by n lines. You can send many requests without waiting, and the replies come in order.

| Request | Who | Reply |
|-|-|-|
| `OWNER key` | anyone | `OK node` |
| `AUTH token` | anyone | `OK`, and the connection is now an operator's |
| `INIT node=weight …` | operator | `OK`. This sets the fleet, once. Nodes can't be added later |
| `NODES` | operator | A listing of `node weight` |
| `TRACK key …`, `UNTRACK key …` | operator | `OK n`, where n keys are now tracked |
| `DRAIN node weight` | operator | `OK` and the step, as above. The new weight has to be lower, and it can't be raised again |
| `STEPS [after]` | operator | A listing of the first 100 steps after that number |

A step counts only the tracked keys, so track all of your keys or a fair sample. `moved` is how many left the node, `kept` is how many it still owns, and `tracked` is how many there are on all nodes.

A key is up to 1,024 bytes, with no ASCII whitespace. A node's name is up to 64 ASCII letters, digits and `.:-_`, and its weight is a whole number from 0 to 1,000,000. There can be 1,000 nodes and a million tracked keys. A line is up to 2 KiB, or 128 KiB for an operator.

| Reason | Meaning |
|-|-|
| `unknown_command`, `bad_token`, `line_too_long` | The server also closes the connection |
| `bad_arguments`, `bad_key`, `bad_name`, `bad_weight`, `duplicate_node` | The request is malformed |
| `too_many_nodes`, `too_many_keys` | It would pass a limit above |
| `not_operator` | Send AUTH first |
| `no_fleet`, `fleet_exists` | INIT hasn't been sent yet, or already has |
| `unknown_node`, `not_lower` | DRAIN didn't name a node, or a lower weight for it |
| `no_live_node` | Every weight would be zero |
| `try_later` | The server is short of disk or memory, is full, or is stopping |
| `outcome_unknown` | The change may have been saved. After any other error, nothing has changed |

After `outcome_unknown` or no reply, it's safe to send the request again. If a DRAIN then gets `not_lower`, STEPS shows what was taken.

## What's proved
A node's score is `weight / -ln(u)`, where u is a SipHash of the node and the key, as a fraction. These hold for every fleet, secret and key, with the real floating-point arithmetic:
- The fraction is strictly between 0 and 1. Every score is finite, given that the logarithm is in its expected range, which isn't proved but is checked on every call.
- The node that's chosen as a key's owner is the live one with the best score. It's never a node at weight zero, and a fleet always has a live node.
- Lowering a node's weight never raises its score or changes another's, and a key moves only if that node owned it.
- Once the fleet is set, no command changes it but a step that lowers one weight. A refused command changes nothing.
- A step classes a key as moved exactly when its owner changes, and as kept exactly when the drained node still owns it.
- A connection can't change anything until the token check has accepted its token.

## What's only tested
- Parsing requests and writing replies, including that a reply names the owner that was chosen.
- The set of tracked keys, and adding up a step's counts, even when operators drain at the same time.
- That owners, steps and tracked keys survive restarts, and that a step survives crashes, power failures and a full disk whole or not at all.
- That shares follow the weights, and that hashes and owners match a separate implementation's.

Nothing proves or tests that the secret stays on the server. It's private to src/hashing.stet, and a script checks that other users can't read the data folder's files.

## Speed
On a 4-core machine, one client got about 250,000 answers a second with 10 nodes, and 15,000 with 1,000. With a million tracked keys, the server used about 65 MB, and a step in a fleet of equal weights took under a second. The slowest step took 55 s, when one of 1,000 nodes owned nearly all the keys. Steps are counted on another thread, so clients waited under 10 ms throughout.
