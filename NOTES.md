# Notes

## Open questions
None.

## What must always hold
1. Two sets never share a slot, and each stored set is in exactly one.
2. A set is checked out only in its owner's name, and the worker is sent to the slot that holds it, even if compaction was moving it.
3. No check-in or put-back, and no move that starts, is given a slot that's closed, or one that another set is in, is being moved to, may be in while it's lost, or has reserved.
4. A move always goes to an empty slot in a lower rack.
5. No worker is sent for a lost set.
6. A reserved slot holds no set. While it's open, the set that it's reserved for never gets `ERR full` at its check-in or put-back.
7. A set that's put back is in the slot whose label the counter was told.
8. A slot's label and its rack, level and position convert back and forth without loss.
9. A set's history is never rewritten.
10. Clients that act at the same time get the answers that they'd get by taking turns.
11. Nothing that the server confirmed is lost in a restart, a crash or an upgrade, so data that an earlier build saved still opens. No change is ever half made, even one to two sets, such as a swap's start or end, or a put-back and its release.
12. When ordinary seasons fill the memory, the server stops taking sets in before it stops handing them back.
13. A server that says `listening` answers look-ups, even when its memory is full, and one that filled its memory starts again under the same limit.

## Other rules

### Sets and slots
- Tags and customers are compared exactly, so `ann` and `Ann` are different customers.
- A tag belongs for good to the customer who first checked it in, or named it as a swap's IN. A set that's sold gets a new tag, as does one whose customer was mistyped.
- Slots are ordered by rack, then level, then position.
- The counter shelves a set that it checks in, and the set counts as being in its slot at once. So a check-out straight afterward can send a worker to a slot that the set hasn't reached.
- A set that's being moved, or was lost in a move, counts as being in its old slot until it's scanned at the new one.
- A set that was lost in a move under a build that gave the target up holds only its old slot.
- A swap's IN counts as away for `CHECKOUT`, `CANCEL` and a `SWAP` that names it as OUT. Its OUT is in no swap once it has been fetched.
- A set in a closed slot is fetched or moved as usual, and a move that's already heading there can still be done, left or taken over.
- The label after `CLOSED`, or the tag after `SWAPS`, only says where the page starts, so it needn't be one that's listed, or even exist.

### Jobs
- Nobody is sent to fetch a set until any move of it has ended.
- Leaving a job starts the set's settling time again. Settling never delays a fetch.
- If the clock is set back, a set that seems to have been put down at least the settling time from now counts as settled.
- A job stays with its scanner's name through disconnections and restarts.
- Taking a job over gives it a new number. The first scanner isn't told until its scan is refused.

### Events
- A `found` event names the slot that was scanned, and no `moved` is added if that's a move's target.
- A swap's IN gains `expected` at OUT's slot, `reserved` in the name of the scanner that fetched OUT, and `released` at its reserved slot or else at OUT's. Its check-in adds only `checked_in`, which is also a put-back's event.

### Refusals
Where several apply, the first that's listed is given.
- `SWAP` is refused with `missing`, `not_yours` or `away` for OUT, `not_yours` or `stored` for IN, and `swapping` if either is in a swap already.
- `RELEASE` is refused with `missing`, `not_yours`, and `not_expected` for a set that isn't a swap's IN.
- `PUTBACK` is refused with `missing`, `not_yours`, `stored`, `not_fetched` and `full`.
- `LOST` is refused with the word that `LEAVE` would get.
- `FOUND`, which a scanner may send with a job or without, is refused with `missing` for an unknown tag, `not_lost` for any other set that isn't lost, and `wrong_slot`.
- `CLOSE` and `OPEN` are refused with `missing` for a slot outside the layout, even a closed one that a restart took away.

### Devices and connections
- Devices may share a name or a token. Two scanners with one name are given the same job, and a token that's in both lists works in both roles.
- The shop's network is trusted, so a short token only gets a warning.
- A connection that's silent for 30 seconds before signing in is closed. After that it may be silent for any time.
- A public address that has sent 30 wrong tokens gets `ERR throttled`, and one more try every 2 seconds. A token of 16 bytes or more is always checked, and local and private addresses aren't limited.

### Disk and memory
- While a change is waiting for a disk that's failing, look-ups get `ERR down` too.
- All history is kept, and no device has a quota.
- Check-ins, put-backs and `SWAP` get `ERR down` once 70% of the memory limit is in use, counting 512 bytes that are kept for handing each stored set back, and 32 for each known tag. All other changes and `NEXT` do from 1 MB short of 80%. Under a small limit they stop sooner, when 6.25 MB and 5.5 MB of it are left.
- A start exits with 1 if the loaded data takes over 90% of the memory limit, or leaves less than 4.25 MB of it. New flags aren't saved then.
