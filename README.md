# Rendezvous Drain Server
A TCP server that tells clients which node of a fleet owns a key, and lets an operator retire nodes a step at a time.
