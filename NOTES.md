# Notes

## Open questions
- **Should a fleet be able to grow?** SPEC.md says that a key moves only if its owner drains. Adding a node or raising a weight would take keys from nodes that aren't draining. So the fleet is set once, weights only go down, and a drain step can't be undone.
- **Which keys does a step count?** The server doesn't hold the fleet's data, and SPEC.md doesn't say how it knows the keys. It counts those that an operator has registered. A client's query registers nothing, or any client could fill the server's disk.
- **May the last live node be drained?** SPEC.md doesn't say. It can't go to zero, since no key would ever have an owner again.
- **Should owner queries be limited?** The secret stops a client from working out owners by itself, but anyone who can connect can still try keys until enough land on one node. SPEC.md gives clients no sign-in or rate, so there's neither.
- **Should operators have a port of their own?** They share the clients' connections. Anyone who can connect can take them all (1,365 under a 128 MB limit), and a new operator or client then gets `try_later`. Those who are already connected carry on.
- **Should TRACK and UNTRACK wait for a step that's being counted?** They don't, so a step's counts leave out keys that were tracked during its count, and include ones that were untracked. Waiting would make the counts exact as of the step, but could hold a TRACK up for a minute or more.
- **Should a client be able to send any number of requests before it reads a reply?** 100,000 worked, but a million stalled and were cut off after a minute. Allowing it would let any stranger make the server hold megabytes, so README.md says to read as you go.

## Rules that must always hold
1. Every client is told the same owner for a key: the live node with the best score.
2. A key moves only if its owner is the node being drained, and then it goes to the best-scoring node that's still live.
3. A node at weight zero owns no keys, and no key is left without an owner.
4. Every score is finite, and lowering a node's weight never raises its score or changes another's.
5. A step reports exactly how many of the tracked keys it moved.
6. A crash or a restart never moves a key, and never undoes a step that anyone has seen.
7. Only an operator can change anything, and the hash's secret is never sent or logged.

## Other rules
- If two nodes have the same score for a key, the name that sorts first owns it.
- A node at weight zero stays in NODES, and INIT may list one.
- A step takes effect only once it has been counted and saved. Until then, clients are told the old owners.
- Steps are counted one at a time, in the order that they came, so a quick one waits for a slow one that's ahead of it.
- A step counts the keys that were tracked when its count began.
- A step goes ahead even if its operator disconnects. A shutdown abandons one that's still waiting or being counted after 4 s.
- Keys are compared byte by byte. Tracked keys are kept as 64-bit hashes, so two with the same hash count as one. Among a million keys, the chance of any such pair is about 1 in 37 million. The keys themselves stay in the data folder's log until the next snapshot.
- A TRACK that would pass the limit adds none of its keys. Tracking a key twice, or untracking one that isn't tracked, does nothing.
- Under a memory limit, TRACK gets `try_later` while there's still room to count a step, so that an operator can still drain and UNTRACK. If a restart with a lower limit takes that room away, DRAIN gets `try_later` too. UNTRACK gives memory back once no key is left, or at the next restart.
- A blank line is an unknown command, and commands are in capitals.
- A connection that's silent for 10 minutes is closed, and so is one that takes over 30 s to send a line.
