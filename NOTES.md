# Notes

## Open questions
None.

## Rules that must always hold
1. Every client is told the same owner for a key: the live node with the best score.
2. A key moves only if its owner is the node being drained, and then it goes to the best-scoring node that's still live.
3. A node at weight zero owns no keys, and no key is left without an owner.
4. Every score is finite, and lowering a node's weight never raises its score or changes another's.
5. A step reports exactly how many of the tracked keys it moved.
6. A crash or a restart never moves a key, and never undoes a step that anyone has seen.
7. Only an operator can change anything, and the hash's secret is never sent or logged.
8. Making or cancelling a plan moves no key.
9. While a plan is open, ROUTE's answer for a key never changes, and committing the plan gives every key the last node in that answer.
10. No crash or restart undoes a PLAN, COMMIT or CANCEL that anyone has seen.
11. No two nodes ever have the same name.
12. No crash or restart undoes a RENAME that anyone has seen.
13. Another operator's later RENAME never makes a request act on a different node.
14. COMMITTED never lists a plan unless its COMMIT moved the keys as ROUTE said, whatever other operators have done.
15. At the memory that README.md asks for, strangers can't get a signed-in operator cut off.

## Other rules
- The fleet is set once and weights only go down, so a step can't be undone.
- The last live node stays: its weight can't go to zero.
- Steps and plans count only the keys that were tracked when the count began. A client's query tracks nothing.
- TRACK and UNTRACK don't wait for a count.
- Clients need no sign-in, and have no rate limit.
- There's one port. Anyone who can connect can take all of its connections, and a new operator or client then gets `try_later`.
- Clients read their replies as they go. One that lets them pile up is cut off.
- A node is scored by the name that INIT gave it, whatever it's called now. So a RENAME moves no key (rule 2), and a node that takes over a name takes none of that name's keys.
- If two nodes have the same score for a key, the one whose name in INIT sorts first owns it.
- A node at weight zero stays in NODES, and INIT may list one.
- A step takes effect only once it has been counted and saved. Until then, clients are told the old owners.
- Steps, plans and commits are counted one at a time, in the order that they came, so a quick one waits for a slow one that's ahead of it.
- A RENAME waits in that same line, even if it changes nothing. A request joins the line only once those before it on its connection have been answered.
- A RENAME is checked only in its turn, for `name_changed`, `unknown_node`, `duplicate_node` and then `plan_open`. An open plan doesn't hold back a node at weight zero, which ROUTE never names, or a RENAME to the same name.
- For other requests, `plan_open` and `no_plan` are checked on arrival, and again in its turn. So a DRAIN that's sent while a COMMIT is being counted gets `plan_open` at once. For a DRAIN or PLAN, `plan_open` comes before `name_changed`.
- A RENAME that's refused or keeps the same name causes no `name_changed` on other connections. One that gets `outcome_unknown` does, and on its own connection too.
- CANCEL doesn't wait for a turn. If it closes a plan whose COMMIT is being counted, that count runs to its end, and the COMMIT then gets `no_plan`.
- A plan needs more memory to count than a step, so under a low limit PLAN can get `try_later` where DRAIN and COMMIT don't.
- A plan stays open until an operator commits or cancels it, and any operator may.
- COMMITTED doesn't wait for a count. It gives `OK 0` for a plan that's open, was cancelled or was never made, even if a DRAIN took the same step.
- The lines that an operator leaves behind go on after one that's refused, as they would if it had stayed. Those of a connection that hasn't signed in are dropped once a reply can't be sent.
- A shutdown abandons any request that's still waiting or being counted after 4 s, and those behind it.
- Keys are compared byte by byte. Tracked keys are kept as 64-bit hashes, so two with the same hash count as one. Among a million keys, the chance of any such pair is about 1 in 37 million. The keys themselves stay in the data folder's log until the next snapshot.
- A TRACK that would pass the limit adds none of its keys. Tracking a key twice, or untracking one that isn't tracked, does nothing.
- Under a memory limit, TRACK gets `try_later` while there's still room to count a step, so that an operator can still drain, RENAME and UNTRACK. If strangers or a restart with a lower limit take that room away, DRAIN, PLAN and COMMIT get `try_later` too, unless `plan_open` or `no_plan` applies. UNTRACK gives memory back once no key is left, or at the next restart.
- When memory is short, an operator's line of over 2 KiB may get `try_later` before it's checked for anything else. An UNTRACK of fewer keys may still fit.
- When memory is short and many lines are unfinished, a connection that hasn't signed in and pauses partway through a line gets `try_later` and is closed.
- A blank line is an unknown command, and commands are in capitals.
- A connection that's silent for 10 minutes is closed, and so is one that takes over 30 s to send a line.
