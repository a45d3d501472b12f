# Notes

## Open questions
None.

## What must always hold
1. Two sets never share a slot, and each stored set is in exactly one.
2. Only I can check out my set, and the worker is sent to the slot that holds it, even if compaction was moving it.
3. A move always goes to an empty slot in a lower rack, and nothing else is sent there meanwhile.
4. A slot's label and its rack, level and position convert back and forth without loss.
5. Nothing that the server confirmed is lost in a restart, and a set's history is never rewritten.
6. Clients that act at the same time get the answers that they'd get by taking turns.
7. No check-in or put-back, and no move that starts, is ever given a closed slot.
8. No worker is sent for a lost set, and no other set is sent to a slot where it may be, even after a crash.
9. Closed slots and lost sets survive a restart or a crash, and data that an earlier build saved still opens.
10. A reserved slot holds no set, and goes to no set but the one that it's reserved for.
11. A set whose reserved slot is open never gets `ERR full` at its check-in or put-back.
12. Swaps survive a restart or a crash, and are never half made or half ended.
13. A set that's put back is in the slot whose label the counter was told.
14. A put-back and its release happen together or not at all, even in a crash.
15. When ordinary seasons fill the memory, the server stops taking sets in before it stops handing them back.
16. A server that says `listening` answers look-ups, even when its memory is full.
17. A server that filled its memory starts again under the same limit.

## Other rules
- The counter shelves a set that it checks in, and the set counts as being in its slot at once. So a check-out straight afterward can send a worker to a slot that the set hasn't reached.
- A set that's being moved holds both slots, and counts as being in the old one until it's scanned at the new one. A check-out in that time is accepted, but nobody is sent for the set until the move ends.
- A tag belongs for good to the customer who first checked it in, or named it as a swap's IN. A set that's sold gets a new tag, as does one whose customer was mistyped.
- Fetches come before moves, in the order of their check-outs. One that's left goes to the end of the line.
- A move takes the highest set that has settled, has no job and isn't lost to the lowest free slot, if that's in a lower rack. Slots are ordered by rack, then level, then position.
- Leaving a job, or finding a lost set, starts the set's settling time again. Settling never delays a fetch.
- If the clock is set back, a set that seems to have been put down at least the settling time from now counts as settled.
- A job stays with its scanner's name through disconnections and restarts, and never times out.
- Taking a job over gives it a new number. The first scanner isn't told until its scan is refused.
- Closing or opening a slot changes no set, job, reservation or history, and is accepted even if the slot was that way already. A set in a closed slot is fetched or moved as usual, and a move that's already heading there can still be done, left or taken over.
- A restart may take away an empty closed slot, unless it's reserved. While it's gone it isn't listed, and `CLOSE` and `OPEN` get `ERR missing`, as for any slot outside the layout. It's still closed if it comes back.
- The label after `CLOSED` only says where the page starts, so it needn't be closed or in the layout.
- `LOST` is refused just when `LEAVE` would be, with the same word. Otherwise it ends the job.
- A set that's lost in a move holds both slots, and counts as being in the old one until it's found. One that's lost in a fetch holds one slot, as does one that was lost under a build that gave the target up.
- `FOUND` is accepted at either of a lost set's slots, even a closed one. Its `found` event names that slot, and no `moved` is added.
- A lost set keeps its owner, its slots, any check-out and its place in line. It holds up no other fetch or move, and `CHECKOUT` and `CANCEL` work on it as on any stored set.
- Any scanner, with a job or without, may send `FOUND`. Its refusals, in order, are `missing` for an unknown tag, `not_lost` for any other set that isn't lost, and `wrong_slot`.
- `SWAP` is refused, in order, with `missing`, `not_yours` or `away` for OUT, `not_yours` or `stored` for IN, and `swapping` if either is in a swap already. `RELEASE` is refused with `missing`, `not_yours`, and `not_expected` for a set that isn't a swap's IN.
- A swap's OUT that's checked out already keeps its place in line and gains no event, even if it's being fetched. It's moved, fetched, lost and found as usual, and none of that ends the swap.
- The slot that OUT is fetched from is reserved for IN, even if it's closed. OUT is then in no swap.
- IN gains `expected` at OUT's slot, `reserved` in the name of the scanner that fetched OUT, and `released` at its reserved slot or else at OUT's. Its check-in adds only `checked_in`.
- IN counts as away for `CHECKOUT`, `CANCEL` and a `SWAP` that names it as OUT.
- A swap ends only by IN's check-in or put-back, by `RELEASE`, by a put-back that releases IN, or by an accepted `CANCEL` of OUT, which does too. All but the last leave OUT's check-out standing. After `ERR full` the swap goes on.
- The tag after `SWAPS` only says where the page starts, so it needn't be known or in a swap.
- `PUTBACK` is a check-in at the slot that the set was last fetched from, however long ago, and even if a lower one is free. It's refused, in order, with `missing`, `not_yours`, `stored`, `not_fetched` and `full`. Nothing keeps the slot for it, so compaction may fill one that isn't reserved straight after the fetch.
- If a put-back's old slot is reserved for another of the customer's sets, that set is released, whichever swap reserved it. That's so even if the slot is closed and the set goes elsewhere, but not after `ERR full`. Another customer's set is never released.
- Devices may share a name or a token. Two scanners with one name are given the same job, and a token that's in both lists works in both roles.
- The shop's network is trusted, so tokens cross it unencrypted, and a short one only gets a warning.
- Tags and customers are compared exactly, so `ann` and `Ann` are different customers.
- A connection that's silent for 30 seconds before signing in is closed. After that it may be silent for any time.
- A public address that has sent 30 wrong tokens gets `ERR throttled`, and one more try every 2 seconds. A token of 16 bytes or more is always checked, and local and private addresses aren't limited.
- While a change is waiting for a disk that's failing, look-ups get `ERR down` too.
- All history is kept, and no device has a quota. So a faulty one that keeps repeating a change can stop all changes until the memory limit is raised.
- Check-ins, put-backs and `SWAP` get `ERR down` once 70% of the memory limit is in use, counting 512 bytes that are kept for handing each stored set back, and 32 for each known tag. That's so even if a slot is reserved. All other changes and `NEXT` do from 1 MB short of 80%. Under a small limit they stop sooner, when 6.25 MB and 5.5 MB of it are left. Look-ups go on.
- A start exits with 1 if the loaded data takes over 90% of the memory limit, or leaves less than 4.25 MB of it. New flags aren't saved then.
