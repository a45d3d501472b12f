# Notes

## Open questions
- **Does a worker shelve a set that's checked in?** The spec gives workers only fetches and moves. So the counter is told the slot, and the set counts as being there at once. A check-out straight afterward can send a worker to a slot that the set hasn't reached. The alternative is a shelving job that ends in a scan.
- **Where is a set while it's being carried to another slot?** It counts as being in its old slot until the worker scans it at the new one, and both slots are kept for it. A check-out in that time is accepted, but nobody is sent for the set until the move ends.
- **Can a set change hands?** The spec doesn't say, so a tag belongs for good to the customer who first checked it in. A set that's sold gets a new tag. So does one whose customer was mistyped, since its real owner gets `ERR not_yours`. The alternative is a command that corrects the owner.
- **What if a set is lost, or a slot is broken?** A worker can only leave the job. A fetch is then given out again at once if no other waits, and holds up compaction until it's canceled. A broken slot goes to the next move or check-in. The alternative is commands that write a set off and close a slot.
- **May devices share a name or a token?** They may. Two scanners with one name are given the same job, and a token that's in both lists works in both roles. Refusing that at startup would catch a slip, but rule out changing a token gradually, or one device doing both jobs.
- **Can everyone on the shop's network be trusted?** Tokens cross it unencrypted, and guesses from it aren't limited. A short token only gets a warning, and one of four digits falls in seconds. The alternative is TLS, and refusing tokens of under 16 bytes.
- **May old history ever be dropped?** It's all kept, in memory, and no device has a quota. So a faulty one that keeps repeating a change can stop all changes until the limit is raised. The alternative is a quota, or keeping histories on disk.

## What must always hold
1. Two sets never share a slot, and each stored set is in exactly one.
2. Only I can check out my set, and the worker is sent to the slot that holds it, even if compaction was moving it.
3. A move always goes to an empty slot in a lower rack, and nothing else is sent there meanwhile.
4. A slot's label and its rack, level and position convert back and forth without loss.
5. Nothing that the server confirmed is lost in a restart, and a set's history is never rewritten.
6. Clients that act at the same time get the answers that they'd get by taking turns.

## Other rules
- Fetches come before moves, in the order of their check-outs. One that's left goes to the end of the line.
- A move takes the highest set that has settled and has no job to the lowest free slot, if that's in a lower rack. Slots are ordered by rack, then level, then position.
- Leaving a job starts the set's settling time again. Settling never delays a fetch.
- If the clock is set back, a set that seems to have been put down at least the settling time from now counts as settled.
- A job stays with its scanner's name through disconnections and restarts, and never times out.
- Taking a job over gives it a new number. The first scanner isn't told until its scan is refused.
- Tags and customers are compared exactly, so `ann` and `Ann` are different customers.
- A connection that's silent for 30 seconds before signing in is closed. After that it may be silent for any time.
- A public address that has sent 30 wrong tokens gets `ERR throttled`, and one more try every 2 seconds. A token of 16 bytes or more is always checked, and local and private addresses aren't limited.
- While a change is waiting for a disk that's failing, look-ups get `ERR down` too.
- Check-ins get `ERR down` once 70% of the memory limit is in use, and all other changes and `NEXT` from 1 MB short of 80%. Look-ups go on.
