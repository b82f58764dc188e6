# Notes

## Open questions
None.

## Rules that must always hold
1. Every key has an owner, and every client is told the same one: the live node with the best score. A node at weight zero owns no keys.
2. A key moves only if its owner is the node being drained, and then it goes to the best-scoring node that's still live. So making or cancelling a plan moves no key.
3. Every score is finite, and lowering a node's weight never raises its score or changes another's.
4. A step reports exactly how many of the tracked keys it moved.
5. A crash or a restart never moves a key, and never undoes a DRAIN, PLAN, COMMIT, CANCEL or RENAME that anyone has seen.
6. Only an operator can change anything, and the hash's secret is never sent or logged.
7. While a plan is open, ROUTE's answer for a key never changes, and committing the plan gives every key the last node in that answer. COMMITTED never lists a plan unless its COMMIT did that, whatever other operators have done.
8. No two nodes ever have the same name.
9. Another operator's later RENAME never makes a request act on a different node.
10. At the memory that README.md asks for, strangers can't get a signed-in operator cut off.

## Other rules
**Nodes and keys**
- If two nodes have the same score for a key, the one whose name in INIT sorts first owns it.
- A node at weight zero stays in NODES, and INIT may list one.
- Keys are compared byte by byte. Tracked keys are kept as 64-bit hashes, so two with the same hash count as one. Among a million keys, the chance of any such pair is about 1 in 37 million. The keys themselves stay in the data folder's log until the next snapshot.
- A TRACK that would pass the limit adds none of its keys. Tracking a key twice, or untracking one that isn't tracked, does nothing. A client's query tracks nothing.

**Waiting for a turn**
- A step takes effect only once it has been counted and saved. Until then, clients are told the old owners.
- A request joins the line for a turn only once those before it on its connection have been answered. UNTRACK and COMMITTED need no turn.
- A RENAME is checked in its turn, for `name_changed`, `unknown_node`, `duplicate_node` and then `plan_open`.
- For other requests, `plan_open` and `no_plan` are checked on arrival, and again in the request's turn. So a DRAIN that's sent while a COMMIT is being counted gets `plan_open` at once. Both come before `name_changed`, and before a `try_later` for want of memory to count.
- A RENAME that's refused or keeps the same name causes no `name_changed` on other connections. One that gets `outcome_unknown` does.
- A shutdown abandons any request that's still waiting or being counted after 4 s, and those behind it.

**Plans**
- A plan stays open until an operator commits or cancels it, and any operator may.
- If CANCEL closes a plan whose COMMIT is being counted, that count runs to its end, and the COMMIT then gets `no_plan`.

**Connections**
- Clients have no rate limit, and share one port with operators. Anyone who can connect can take all of its connections, and so keep a new operator out.
- A blank line is an unknown command, and commands are in capitals.
- A connection that's silent for 10 minutes is closed, and so is one that takes over 30 s to send a line.
- The lines that a connection leaves behind without having signed in are dropped once a reply can't be sent.

**When memory is short**
- TRACK gets `try_later` while there's still room to count a step, so that an operator can still drain, RENAME and UNTRACK. UNTRACK gives memory back once no key is left, or at the next restart.
- An operator's line of over 2 KiB may get `try_later` before it's checked for anything else. An UNTRACK of fewer keys may still fit.
- If many lines are unfinished, a connection that hasn't signed in and pauses partway through a line gets `try_later` and is closed.
