# Notes

## Open questions
- **Does a worker shelve a set that's checked in?** The spec gives workers only fetches and moves. So the counter is told the slot, and the set counts as being there at once.
- **Where is a set while it's being carried to another slot?** It counts as being in its old slot until the worker scans it at the new one, and both slots are kept for it. A check-out in that time is accepted, but nobody is sent for the set until the move ends.
- **Can a set change hands?** The spec doesn't say, so a tag belongs for good to the customer who first checked it in. A set that's sold gets a new tag.

## What must always hold
1. Two sets never share a slot, and each stored set is in exactly one.
2. Only I can check out my set, and the worker is sent to the slot that holds it, even if compaction was moving it.
3. A move always goes to an empty slot in a lower rack, and nothing else is sent there meanwhile.
4. A slot's label and its rack, level and position convert back and forth without loss.
5. Nothing that the server confirmed is lost in a restart, and a set's history is never rewritten.
6. Clients that act at the same time get the answers that they'd get by taking turns.

## Other rules
- Fetches come before moves, in the order of their check-outs. One that's left goes to the end of the line.
- A move takes the highest set that has settled and has no job to the lowest free slot, if that's in a lower rack. Slots are ordered by rack, then level, then position.
- Leaving a job starts the set's settling time again. Settling never delays a fetch.
- If the clock is set back, a set that seems to have been put down at least the settling time from now counts as settled.
- A job stays with its scanner's name through disconnections and restarts, and never times out.
- Taking a job over gives it a new number. The first scanner isn't told until its scan is refused.
- Tags and customers are compared exactly, so `ann` and `Ann` are different customers.
- A connection that's silent for 30 seconds before signing in is closed. After that it may be silent for any time.
- A public address that has sent 30 wrong tokens gets `ERR throttled`, and one more try every 2 seconds. A token of 16 bytes or more is always checked, and local and private addresses aren't limited.
- While a change is waiting for a disk that's failing, look-ups get `ERR down` too.
- Check-ins get `ERR down` once 70% of the memory limit is in use, and all other changes and `NEXT` from 1 MB short of 80%. Look-ups go on.
