# Notes

## Open questions
- **Should a fleet be able to grow?** SPEC.md says that a key moves only if its owner drains. Adding a node or raising a weight would take keys from nodes that aren't draining. So the fleet is set once, weights only go down, and a drain step can't be undone.
- **Which keys does a step count?** The server doesn't hold the fleet's data, and SPEC.md doesn't say how it knows the keys. It counts those that an operator has registered. A client's query registers nothing, or any client could fill the server's disk.
- **May the last live node be drained?** SPEC.md doesn't say. It can't go to zero, since no key would ever have an owner again.

## Rules that must always hold
1. Every client is told the same owner for a key: the live node with the best score.
2. A key moves only if its owner is the node being drained, and then it goes to the best-scoring node that's still live.
3. A node at weight zero owns no keys, and no key is left without an owner.
4. Every score is finite, and lowering a node's weight never raises its score or changes another's.
5. A step reports exactly how many of the tracked keys it moved.
6. A crash or a restart never moves a key, and never undoes a step that anyone has seen.
7. Only an operator can change anything, and the hash's secret is never sent or logged.
