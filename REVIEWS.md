# Reviews
The four bugs below have since been fixed. Of the gaps, README.md now has steps for backing up, an UNTRACK that doesn't fit gets `try_later`, and the owner has settled that an open plan holds back a live node's RENAME.

## 2027-01-07, of 9c7608f

### Bugs
Both come from sending several requests without waiting for replies, which README.md allows.

**1. A RENAME overtakes a DRAIN that came before it, and the wrong node is drained for good.**

Send `INIT big=1000000 a=100 b=200 c=100 n0=1 … n995=1` and track the keys `0` to `99999`, so that a step on `big` takes about 3 s. Then, on two operators' connections:

    first, in one write     DRAIN big 500000
                            DRAIN c 0
                            DRAIN a 0
    second, 1 s later       RENAME a retired
                            RENAME b a

- **Right:** the third step is `from=100 to=0`, and NODES has `retired 0` and `a 200`. README.md says "A RENAME waits for any steps, plans and commits that came before it", and NOTES.md that such a DRAIN "acts on the node that had the name then". That's what happens if each DRAIN has its own connection.
- **Seen, 5 times of 5:** every reply is `OK`, the third is `OK step=3 node=a from=200 to=0 …`, and NODES has `retired 100` and `a 0`. The node that was `b` has lost all of its keys, and its weight can't be raised again.
- With just `DRAIN big 500000` and `DRAIN a 0`, and 1 s later `RENAME a retired`, the second DRAIN gets `ERR unknown_node`.

README.md's advice on lost replies says that a RENAME behind other requests may not have joined the line. Nothing says that of a DRAIN.

**2. When an operator disconnects, only some of the steps and renames that it had sent go ahead.**

After `INIT a=1 b=2`, sign in, send `RENAME a t`, `RENAME b a` and `RENAME t b` in one write, and close the socket.

- **Right:** NODES has `b 1` and `a 2`. NOTES.md says "A step, a plan, a commit or a rename goes ahead even if its operator disconnects", and makes an exception only for a shutdown.
- **Seen, 3 times of 3:** NODES has `t 1` and `a 2`, so clients are sent to `t`.
- In the first bug's fleet, send `DRAIN big 500000`, `DRAIN c 0`, `DRAIN a 0` and `DRAIN b 0` in one write, and close 1 s later. The first two are taken, and `a` and `b` stay at 100 and 200.

This one is mild, since no reply was seen and NODES shows what happened.

### Gaps for the owner to decide
- **Strangers can keep an operator out** (NOTES.md names this). At 128 MB, with 2,000 connections that sent ROUTE and read nothing, a new operator got `try_later`. One that was already connected could still rename, plan and commit.
- **An open plan holds back a live node's RENAME** (NOTES.md's open question). If a machine's address changes during a long copy, clients get the old address until the plan is committed or cancelled.
- **The floor for memory is a little over README.md's 40 MB.** With a million keys and a restart at 40 or 41 MB, an UNTRACK of 20,000 short keys (109 KB) was cut off with no reply, and removed nothing. One of 10,000 worked. With 1,000 renamed nodes, that happened at 42 MB too.
- **A killed server's log that's then cut short looks like a torn write.** With its last 50 bytes gone, the server started without a DRAIN and two RENAMEs that had been answered, even with `DATA_THERE=1`. It did log that it had dropped some bytes. So a backup that's cut short can move keys back.

### Tried, with nothing wrong
- About 7,300 random requests and 660 restarts against a separate model with its own SipHash, comparing OWNER, ROUTE, NODES, STEPS and PLANNED after each.
- 80 kills and stops while six operators renamed, one drained and a client watched. Nothing that had been seen was undone.
- Names, keys, numbers, lines and tokens at and past their limits, nodes called `MAX` and `OK`, a line cut off by a disconnect, a half-closed connection, and guessed tokens.
- 1,000 renamed nodes with 64-byte names and a million keys: a 65 s plan with 300 operators in line, and a shutdown and a disconnect during its commit. Clients waited at most 3 ms during the plan.
- Filling 16 memory limits from 16 to 128 MB, and then renaming, planning, draining, restarting and untracking.
- Data files removed, damaged or replaced while in use, a linked folder, two servers on one folder, a file that can't grow, and moving to and from three earlier builds.

### What's called proved
In a scratch copy, these slips together left all 105 claims proved: draining to half the weight that was asked for, refusing CANCEL for memory, sending an error after a CANCEL had taken effect, and changing the token's case before it's checked. None of them is in the program. README.md now says that those parts are only tested.

## 2027-01-07, of 658b232
A second review of the same code, so the two bugs above are still there.

### Bugs
**1. Strangers can get a signed-in operator cut off, at the 128 MB that README.md asks for.**

Start with `STET_MEMORY=128M`, send `INIT N=1000 b=1`, where N is 64 letters, and track the keys `0` to `999999`. Sign in five operators. Then open 1,400 connections that never sign in or read, and on each send as much as it will take of:

    (b"OWNER k\n" * 20 + b"TRACK" + b" k" * 1020 + b"\n" + b"OWNER " + b"k" * 1024 + b"\n") * 60

Every line is within the limits. After 5 s, have the operators send `PLAN N 500`, one after another. Or have them send `DRAIN N 500`.

- **Right:** `OK`, or at worst `ERR try_later`. README.md says that "strangers who flood the server under a memory limit don't cut off an operator or a client who's already connected".
- **Seen:** all five connections were reset with no reply, in 5 runs of 5 for PLAN and 3 of 3 for DRAIN. So was an UNTRACK of 10,000 keys. The log has `task stopped: Memory`. The same PLAN or DRAIN worked once the strangers had gone.
- With names like `10.0.0.7:11211`, PLAN was cut off in 1 run of 5 at 128 MB. At 80 MB, with 900 strangers, COMMIT was in 2 of 2.
- test/flood.py's own `NODES` flood does it to a PLAN at 64 MB, if TRACK has first taken all the keys that it may.

Nothing was lost, connected clients were still answered, and RENAME worked. It didn't happen in one run each at 256 MB and with no limit.

**2. README.md's check after a lost reply can say that a cancelled plan was committed.**

After `INIT a=100 b=100 c=100`, track the keys `0` to `999`. Then:

    first operator    PLAN a 50, copies as ROUTE says, and sends COMMIT 1, which never arrives
    second operator   CANCEL 1, DRAIN b 0, DRAIN a 50
    first operator    COMMIT 1 again, which gets no_plan, and then STEPS

- **Right:** the check says that plan 1 was cancelled, so the old copies have to stay.
- **Seen:** STEPS has `step=2 node=a from=100 to=50 …`, and README.md says "It was committed if STEPS has a step with its `from` and `to`, and its node's present name". Of the 124 keys that ROUTE had sent elsewhere, 40 were still `a`'s, and 9 had gone to a node that ROUTE hadn't named. An operator who then deletes the old copies deletes those 40 from their owner.

The server's replies are all right, and it takes a second operator who drains another node and then repeats the plan's step.

### Gaps for the owner to decide
- **A copy of a running server's folder may not start.** README.md says to back the folder up, but not to stop the server first. Of 150 copies made a file at a time under heavy writes, 9 were refused as damaged. None started with old data.
- **Restored files keep their modes.** With the folder at 755 and its files at 644, the server gave no warning, and saved its next snapshot, with the secret, in a file that anyone could read. README.md says both to keep the folder private and that other users can't read its files.
- **While the disk's syncs keep failing, OWNER fails too.** After one DRAIN got `outcome_unknown`, clients got `try_later` for the rest of a 40 s run. When only writes were refused, they were still answered.

### Tried, with nothing wrong
- Keys that look like URLs, HTTP or TLS, or hold NUL, and tokens with commas, quotes, JSON or accents.
- Replies that are held back when a later line is too long, unknown or a wrong token. All came, in order.
- Five million keys tracked and untracked at the limit, TRACK during a count, and 100 operators tracking at once, at 128 MB. With 400 sending 10,000 keys each, 257 were reset for memory.
- Seven of the slowest steps sent together on one connection, which took 6 minutes, with 1.4 MB of requests behind them. A history of 100,000 steps, and then a kill.
- The order of steps from operators at different addresses, a stranger who sends without pause (others waited under 10 ms), and snapshots with only 64 file descriptors.
- Snapshots and shutdowns during the flood above, a flood that begins during a count, and syncs and writes that fail for a moment in the built server.
- That tracked keys' text leaves the data folder at the next snapshot.
