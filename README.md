# Rendezvous Drain Server
This TCP server tells clients which node of a cache or storage fleet owns a key, so that they all agree. It also lets an operator retire a node a step at a time, so that its data doesn't all move at once.

Each node has a weight, and gets a share of the keys in proportion to it. To *drain* a node is to lower its weight, which moves some of its keys to other nodes, and moves no other key. The server only names owners, so copying the data is up to you.

## Running it
The commands on this page run from top to bottom in one bash shell, in the project's folder. These build the server, start it, and sign in as an operator:

    stet build
    export OPERATOR_TOKEN=$(od -An -N16 -tx1 /dev/urandom | tr -d ' ')
    tmp/main --listen 127.0.0.1:7000 --data data &
    server=$!

    ask() (echo "$*" >&3; head -n 1 <&3)
    connect() {
      for _ in {1..100}; do exec 3<>/dev/tcp/127.0.0.1/7000 && break; sleep 0.2; done 2>/dev/null
      ask AUTH $OPERATOR_TOKEN
    }
    connect  # OK

`ask` sends a request and prints its reply. The server closes a connection that has been silent for 10 minutes, so if `ask` stops getting replies, run `connect` again.

Now set up a fleet, *track* some keys so that each step can count how many of them it moves, and retire `cache-d` in two steps:

    ask INIT cache-a=100 cache-b=100 cache-c=200 cache-d=100  # OK
    ask TRACK user:{1..1000}  # OK 1000
    ask OWNER user:1          # OK cache-d
    ask DRAIN cache-d 50      # OK step=1 node=cache-d from=100 to=50 moved=89 kept=111 tracked=1000
    ask DRAIN cache-d 0       # OK step=2 node=cache-d from=50 to=0 moved=111 kept=0 tracked=1000
    ask OWNER user:1          # OK cache-c

Your owners and counts will differ, since INIT makes a new secret for the hash. **The data folder holds that secret, so keep it private, and back it up as below.** Without it, the same fleet would have different owners. After the first start, set `DATA_THERE=1`, and the server will refuse to start if the folder is empty.

Clients send OWNER without signing in. An operator's token has to be one word of up to 2,043 bytes, or the server won't start. The connection isn't encrypted, so send the token only over a network that you trust.

## A planned drain
A step can't be undone, and a store has to copy a key's data before its owner changes. So plan the step first. This goes on to lower `cache-c` as far as it can go while moving at most 200 of the tracked keys. `rows` is like `ask`, for a reply of several lines:

    rows() (echo "$*" >&3; read -r _ n <&3; for _ in $(seq "$n"); do read -r row <&3; echo "$row"; done)

    ask PLAN cache-c MAX 200  # OK plan=1 node=cache-c from=200 to=86 moved=199 kept=301 tracked=1000
    rows PLANNED              # plan=1 node=cache-c from=200 to=86 moved=199 kept=301 tracked=1000
                              # cache-a 103
                              # cache-b 96
    ask ROUTE user:1          # OK cache-c cache-a
    ask ROUTE user:2          # OK cache-b
    ask COMMIT 1              # OK step=3 node=cache-c from=200 to=86 moved=199 kept=301 tracked=1000

1. **Plan.** Give PLAN a weight, or the most tracked keys that may move. No key moves yet, and PLANNED shows how many each node would gain. If that's too many, send `CANCEL 1` and plan again.
2. **Copy.** For each key that the node stores, tracked or not, ask ROUTE, which needs no token. If it names two nodes, copy the data from the first to the second. The first is still the owner, so keep the copy up to date with any writes. The answers stay the same until the plan is closed, even across restarts.
3. **Commit.** Each key now belongs to the last node that ROUTE gave, and the old copies can go. But a later step can move a key again, even back, so if there has been one, ask OWNER before you delete a copy. The step is counted afresh, so if keys were tracked meanwhile, it may report more than the plan's limit.

## Renaming a node
When a machine gets a new address, rename its node:

    ask RENAME cache-b 10.0.1.8:11211  # OK
    ask OWNER user:2                   # OK 10.0.1.8:11211

No key moves. The node keeps its keys, its weight and its place in NODES, and its earlier rows in STEPS show the new name. The old name is free at once, and a node that takes it gets none of those.

A RENAME waits for any steps, plans and commits that are already in line. While a plan is open, ROUTE's answers have to stay the same, so only a node at weight zero can get a new name. For any other, commit or cancel the plan first.

Another operator's later RENAME never turns your DRAIN, PLAN or RENAME on a different node. If you send one with no replies outstanding, it joins the line at once, and is for the node that has the name in its turn. If you send it behind other requests, it sees your own earlier RENAMEs, but another operator's may get ahead of it. It then gets `name_changed`, and changes nothing, if any of these has happened since you last had no replies outstanding (or since your connection's first line, if you hadn't had AUTH's reply):
- Another connection renamed a node from or to one of the request's names.
- A RENAME of yours that has one of its names got `name_changed` or `outcome_unknown`.
- Other connections made over 1,000 renames, so that the server lost track.

Read all of your replies, look at NODES, and send the request again with the name that you now mean.

## After a lost reply
After `outcome_unknown` or no reply, it's safe to send any request in this table again, unless its node's name has been handed on since. The first may still be being counted, so PLANNED or STEPS alone can't tell you that it failed. The second waits behind it. (One that you sent behind other unanswered requests may not have joined the line yet, and may still go ahead, so send these and RENAME by themselves.)

| Sent again | If it gets | Then |
|-|-|-|
| PLAN | `plan_open` | PLANNED shows the open plan and its number. Check that it's yours and not another operator's |
| COMMIT or CANCEL | `no_plan` | The plan is closed, perhaps by another operator. Send `COMMITTED number`, as below, before you delete any copies |
| DRAIN | `not_lower` or `plan_open` | STEPS shows what was taken |

**STEPS can't tell you that a plan was committed,** since another operator may have cancelled it and then taken a step that looks the same. So ask by the plan's number:

    rows COMMITTED 1  # step=3 node=cache-c from=200 to=86 moved=199 kept=301 tracked=1000

If it lists a step, that step moved every key as ROUTE said. If it lists none, keep the old copies: the plan was cancelled, or was closed by a build that had no COMMITTED and kept no record.

**Don't send a RENAME again blindly,** since the old name may now be another node's. A node's place in NODES never changes, so note it before you rename. If the reply to `RENAME old new` is lost:

1. Send `RENAME old old` until it gets `OK` or `unknown_node`. It changes nothing, but it waits behind your RENAME if that's still in line.
2. Look at the node's place in NODES. If it says `new`, the node was renamed. If it says `old`, it wasn't, or has been renamed back, and you can send the RENAME again. Any other name is another operator's.

## The protocol
A request is one line of words, and its reply is `OK …` or `ERR reason`. A listing is `OK n` followed by n lines. You can send many requests without waiting, and the replies come in order. Read them as you go, or after every 1,000 or so: the server stops reading from a client whose replies have piled up, and cuts it off after a minute.

This isn't HTTP. If a connection's first line looks like HTTP, as `GET / HTTP/1.1` does, the server closes it with no reply.

If an operator disconnects or is cut off, every whole line that had reached the server's machine is still carried out, in order, just as if it had stayed. A line that's cut off does nothing. The server takes in **at least 32 KiB** of unanswered lines, AUTH included. Beyond that, the rest may still be on the operator's machine, which discards it on a close, as it does anything that a slow network hasn't yet delivered. Nothing goes ahead after a line that's lost. To be sure of all of them, close only your sending side, and read the replies.

| Request | Who | Reply |
|-|-|-|
| `OWNER key` | anyone | `OK node` |
| `ROUTE key` | anyone | `OK owner next` if the open plan would move the key to `next`, or else `OK owner` |
| `AUTH token` | anyone | `OK`, and the connection is now an operator's |
| `INIT node=weight …` | operator | `OK`. This sets the fleet, once. Nodes can't be added later |
| `NODES` | operator | A listing of `node weight` |
| `RENAME old new` | operator | `OK`. The node called `old` is now called `new`. It isn't a step. If the names are the same, it does nothing |
| `TRACK key …`, `UNTRACK key …` | operator | `OK n`, where n keys are now tracked |
| `DRAIN node weight` | operator | `OK` and the step, as above. The new weight has to be lower, and it can't be raised again |
| `STEPS [after]` | operator | A listing of the first 100 steps after that number |
| `PLAN node weight` | operator | `OK` and the plan, as above. It's checked and counted as DRAIN is, but only saved as the open plan |
| `PLAN node MAX n` | operator | The same, for the lowest weight that moves at most n tracked keys. n is from 0 to 1,000,000 |
| `PLANNED` | operator | A listing of the open plan as it was counted, and then `node count` for each node that gains tracked keys. `OK 0` if no plan is open |
| `COMMIT number` | operator | DRAIN's reply. It takes the open plan as the next step, and closes the plan |
| `COMMITTED number` | operator | A listing of the step that this plan's COMMIT took, or `OK 0` if there's none |
| `CANCEL number` | operator | `OK`. It closes the open plan, even if memory is too short to count a step |

Plans are numbered from 1, apart from steps, and no number is used twice. A step or a plan counts only the tracked keys, so track all of your keys or a fair sample. `moved` is how many left the node, `kept` is how many it still owns, and `tracked` is how many there are on all nodes.

A key is up to 1,024 bytes, with no ASCII whitespace. A node's name is up to 64 ASCII letters, digits and `.:-_`, and its weight is a whole number from 0 to 1,000,000. There can be 1,000 nodes and a million tracked keys. A line is up to 2 KiB, or 128 KiB for an operator.

| Reason | Meaning |
|-|-|
| `unknown_command`, `bad_token`, `line_too_long` | The server also closes the connection |
| `bad_arguments`, `bad_key`, `bad_name`, `bad_weight` | The request is malformed |
| `duplicate_node` | INIT lists a name twice, or a different node has RENAME's new name |
| `too_many_nodes`, `too_many_keys` | It would pass a limit above |
| `not_operator` | Send AUTH first |
| `no_fleet`, `fleet_exists` | INIT hasn't been sent yet, or already has |
| `plan_open` | DRAIN, PLAN and giving a live node a new name are refused until the open plan is committed or cancelled |
| `no_plan` | That isn't the open plan's number |
| `unknown_node` | No node has that name now |
| `name_changed` | The request was sent behind others, and a name in it may have changed hands since |
| `not_lower` | DRAIN or PLAN didn't give a lower weight |
| `no_live_node` | Every weight would be zero |
| `nothing_tracked`, `over_budget` | `PLAN node MAX n` has no keys to count, or even lowering the weight by one moves more than n |
| `try_later` | The server is short of disk or memory, is full, or is stopping |
| `outcome_unknown` | The change may have been saved. After any other error, nothing has changed |

## Limiting its memory
Set the limit with the environment variable `STET_MEMORY`. Without that, it's the container's limit, or else all of the machine's memory. This restarts the server with 128 MB:

    kill $server; wait $server
    STET_MEMORY=128M DATA_THERE=1 tmp/main --listen 127.0.0.1:7000 --data data &
    server=$!
    connect  # OK

Allow 128 MB for a million tracked keys. Below about 80 MB, TRACK stops short of a million. Don't lower the limit of a server that has them: below about 58 MB it refuses plans, below about 52 MB steps and commits too, and below 40 MB it may cut off any request. Steps and plans are counted one at a time. A step takes about 9 bytes for each tracked key, and a plan up to 8 more.

The server admits 5 connections for each MB of the limit above 36 MB, and at least 20. That's **460 at 128 MB**, and any more get `try_later`. At 128 MB, whatever strangers send on those, an operator who has signed in gets its usual replies. From there down to 40 MB, they can leave too little memory for a count, a long line or a long listing. That request then gets `try_later`, and its connection stays open.

## Backing up
**Stop the server first,** and wait until it has exited, which takes about 4 s if it's busy. A copy of a running server's folder may be refused as damaged. Run this in the shell that started it, or have your service manager do the stopping and starting:

    kill $server; wait $server
    (umask 077 && tar -cf backup.new -C data . && sync backup.new && mv backup.new backup.tar && echo backed up)  # backed up
    DATA_THERE=1 tmp/main --listen 127.0.0.1:7000 --data data &
    server=$!
    connect  # OK

Clients and operators have to connect again afterwards. If it doesn't print `backed up`, any earlier backup.tar is left as it was. That file holds the secret too, so keep it private, and on another machine.

To restore it, stop the server if it's still running, and start one on a new folder called `restored`:

    kill $server; wait $server
    mkdir -m 700 restored && tar -xpf backup.tar -C restored && DATA_THERE=1 exec tmp/main --listen 127.0.0.1:7000 --data restored &
    server=$!
    connect  # OK

From then on, use that folder wherever this page says `data`. The server is as it was at the backup, so any later steps and renames are undone. Back up again after each of those.

## Limits of the data folder
- The server creates its data files so that other users can't read them. If they're later made readable by others, they stay so, with the secret in them, and the server gives no warning.
- If the server is killed and its log in the data folder is then cut short, as by a copy that didn't finish, it starts without the lost changes, even with `DATA_THERE=1`. Keys can then move back to their old nodes.
- While the disk's syncs keep failing, OWNER gets `try_later` too. If the disk is only full, clients are still answered.

## Stopping and upgrading
Stop the server with SIGTERM. To upgrade, do that and then start the new build on the same folder.

    kill $server; wait $server

After a crash, a different build won't start on the folder until the old one has been started and stopped, or you set `DATA_NEW_RULES=1` for one start.

Make a backup first if you may go back. A build without COMMITTED won't start on a folder in which this one has committed a plan. Nor will a build without RENAME once a node has been renamed, or one without plans once a plan has been made. A build that saved its snapshots whole won't start on any folder that this one has used.

## What's proved
It's proved that a key's owner is the live node with the best score, and never a node at weight zero. Draining a node moves only that node's keys, and nothing else that an operator sends moves any. While a plan is open, ROUTE's answers stay the same, and COMMIT moves each key just where ROUTE said. Nobody can change anything without signing in.

A proof covers every input, while a test covers only the cases that it tries. What happens after a crash, with a failing disk or when memory is short is only tested. The rest of this section gives the exact rules, and the next lists what's only tested.

A node's score is `weight / -ln(u)`, where u is a SipHash of the key and the name that INIT gave the node, as a fraction. That formula is only tested. The rules below hold for every fleet, secret and key, with the real floating-point arithmetic.

A request that changes something ends as a *command* to the *saved state*, which holds the fleet, its names, the tracked keys, the steps, the open plan and the record of commits. A step, a plan or a commit first waits for its turn, and then has its keys counted on another thread. The rules share these gaps:
- Where a rule says that the saved state accepts a command, the server may still refuse the request first, as when it's short of disk or memory. That a good request gets `OK`, and that an error other than `outcome_unknown` means that nothing changed, is only tested.
- It's proved that a client's reply is an error, or answers its line just as Stet's listener read it. Once a connection has signed in, our own code puts its lines together, and that's only tested, at every length of key.
- The count is proved, but handing it to the other thread is only tested. That includes passing on the right node, and the weight or limit that was asked for.
- That requests take their turns one at a time, and in order, is only tested.
- The rules say nothing of a request that's stopped partway, as by a memory limit.

**Owners**
- The fraction is strictly between 0 and 1. Every score is finite, given that the logarithm is in its expected range, which isn't proved but is checked on every call.
- A key's owner is the live node with the best score. It's never a node at weight zero, and a fleet always has a live node.
- OWNER is answered with an error, or with the present name of the owner of the key that was sent. That each line gets one reply, and that it's up to date, is only tested. OWNER, ROUTE, TRACK and UNTRACK all give the whole key to the same hash function. That the hash then reads all of it is only tested.
- Lowering a node's weight never raises its score or changes another's. No command changes a key's owner, except a DRAIN or COMMIT that drains that owner.

**Commands**
- The saved state accepts a first INIT, any UNTRACK after that, a TRACK that stays within a million keys, and, while no plan is open, a step or a plan that lowers a weight and leaves a live node. A command that it refuses changes nothing.
- TRACK adds just its keys, and UNTRACK removes just its keys. A step sets the weight that was asked for, leaves the other weights alone, and is added to the steps that STEPS pages through.
- A step's `moved` is exactly how many keys changed owner, and `kept` how many the node still owns, of those that were tracked when its count began. If another step is taken meanwhile, that count isn't used.
- A step, a plan or a commit is counted only in its turn.
- TRACK is marked as a command to refuse when memory is short, and a step, a plan, a commit, CANCEL, RENAME and UNTRACK aren't. That those then have the memory to finish is only tested.

**Plans**
- Making or cancelling a plan changes no owner, weight, step or tracked key. Each new plan gets the next number, and numbers never go back.
- While a plan is open, no command changes ROUTE's answer for any key, and committing it gives every key the last node in that answer. With no plan open, ROUTE gives just the owner.
- The saved state accepts a COMMIT or a CANCEL exactly when it has the open plan's number, and for a COMMIT, the plan's step. A COMMIT then takes the step and closes the plan, both at once. Its counts are made afresh, as a DRAIN's are.
- COMMITTED lists the step that's on record for that plan's number, or nothing if there's none. A plan's own COMMIT puts its step on record, and no other command changes that record.
- A plan's `moved` and `kept` are exactly those of its step, on the keys that were tracked when its count began. Each gain is exactly how many of them would go to that node, and the gains add up to `moved`. They stay as they were counted. Their order is only tested.
- `PLAN node MAX n` moves at most n of those keys, and any lower weight that DRAIN would accept moves more. If keys are tracked, the count finds a weight whenever there's one that moves at most n.

**Names**
- No two nodes ever have the same name. Names that are read from a snapshot are checked for that as they're read.
- A RENAME changes that one node's name, and no other name, weight, step, plan or tracked key. OWNER then gives the new name for just the keys that had the old one. No other command changes a name.
- The saved state accepts a RENAME if a node has the old name and the new name is free, unless a plan is open and that node is live. It always accepts renaming a node to its own name, and it refuses any other RENAME.
- A DRAIN or PLAN is for the node that has the name when its count begins, which may be long after it was sent. That a RENAME waits its turn is only tested. So is that a request gets `name_changed` if a later RENAME got ahead of it, and so are the names in NODES, STEPS, PLANNED and COMMITTED.

**Access and secrets**
- A connection can't change anything until it has passed the token check, and no other code sends the state a command. That the check compares AUTH's word with OPERATOR_TOKEN is only tested.
- A new fleet's secret is 16 bytes from the system's random source.
- A reply is `OK`, one of the fixed errors, the names of a key's owner and next owner, or text that's made from counts, steps, plans, names and weights alone. Owners and counts depend on the secret, as they have to.
- While it serves, the program's own code prints only `listening on`, and has just one log line, which follows a failure of the state machine. What that line says, and what `main`, the libraries or a panic log, is only tested.

The proofs stop at Stet's libraries: the listener, the token check, SipHash, and the state machine that saves each command and joins a connection to the state. That `main` gives the state machine the proved functions is only tested, and so is writing the state to a snapshot and reading it back.

## What's only tested
Tests check all of these, as well as the gaps that are named above:
- INIT, AUTH, NODES, STEPS, PLAN, PLANNED and CANCEL are parsed correctly, and a well-formed DRAIN, COMMIT, COMMITTED or RENAME is recognized. Each request gets the right error, and steps, plans and listings are worded as shown.
- The parts fit together. Generated requests and restarts run on the whole server and on a plain model, and other tests have operators and clients act at the same time.
- Shares follow the weights, and hashes and owners match a separate implementation's.
- Owners, names, steps, tracked keys, the open plan, the plans' numbers and the record of commits survive restarts. A DRAIN, PLAN, COMMIT, CANCEL or RENAME survives crashes, power failures and a full disk whole or not at all, and stays once anyone has seen it.
- Clients, TRACK and CANCEL don't wait for a count, and a PLAN takes at most three times as long as draining the node to zero.
- Data folders from earlier builds, in src/old_data, src/old_rows and src/old_plan, still give the same owners, tracked keys, steps and open plan, and their nodes can be renamed.
- This page's commands run from top to bottom in one shell, and those under Backing up work while an operator tracks keys.
- A wrong token is refused, and NODES, STEPS, PLANNED and COMMITTED need the right one. Two servers with different tokens and secrets write the same log, and other users can't read the data files that the server creates.
- An operator's line is answered as it was sent, with a key of any length from 1 to 1,024 bytes. Its whole lines go ahead, in order, after it disconnects.
- The server keeps its limits on a line's length, on the number of connections, on a silent or slow connection, and on a shutdown.
- Strangers who flood the server under a memory limit of 40 to 128 MB don't cut off an operator who has signed in, or a client whose lines arrive whole.
- An operator can plan, drain and UNTRACK after TRACK has used all the memory that it may, and a snapshot can then be saved and read back. After a restart with a lower limit, a step, a plan or a commit is carried out or refused, CANCEL and RENAME work, and clients are still answered.

`stet test --thorough --scripts` runs all of those. Without `--thorough`, the scripts get a development build, which needs about 8 MB more and fails test/lower_limit.py. slow/slowest_step.py is run by hand.

## Speed
On a 4-core machine, one client got about 250,000 answers a second with 10 nodes, and 15,000 with 1,000. With a million tracked keys, the server used about 65 MB, and a step in a fleet of equal weights took under a second. A step took 55 s when one of 1,000 nodes owned nearly all the keys, and up to 104 s if their names had 64 bytes. Steps are counted on another thread, so clients waited under 10 ms throughout. A plan took up to about 1.5 times as long as draining its node to zero, and clients waited up to 12 ms.
