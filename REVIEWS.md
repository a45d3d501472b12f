# Reviews

## 2027-01-07, of 406dfc5
One small bug, which needs an extreme hotel. I found none in the rules for slots, jobs, swaps or put-backs.

### Bug: when memory is short, `SETS` for a very large customer drops connections
- **Input:** Start with `STET_MEMORY=16M`, and 99 racks of 9 levels with 99 positions. Each of 16 counters checks in a set of its own for ann, and then repeats `SWAP ann OUT TAG` and `RELEASE ann TAG` until it gets `ERR down`. Each TAG is new and has 64 characters, such as `3-1207` padded with `x`. Ann then has about 32,500 sets. Send `SETS ann` on a new connection.
- **Right answer:** `OK 100` and the first page. NOTES.md says that look-ups go on when memory is short, and README.md says that they do when it's full.
- **What happened:** There was no reply, and the connection was reset, in 6 runs of 6. The log said `task stopped: Memory`. In similar runs at 16, 17 and 18 MB it happened only now and then, and there a scanner that was only repeating `SHOW` was cut off too.
- **How far it goes:** The server kept running, and `SETS ann` worked after a restart. I didn't see it with limits of 20 to 64 MB, with shorter tags, or when check-ins filled the memory.

### For the owner to decide
I tried each of these. They're as README.md or NOTES.md describes, or are the server library's way, but could hurt a user. The examples start from the hotel in the ticket's cases, with A to E checked in.
1. **`PUTBACK` answers a plain `OK` with another slot.** After `CHECKOUT ann A`, red does the fetch, and its very next job moves E into A's slot. `PUTBACK ann A` gives `OK R03-L1-P01`. Staff who go by the chalk find E there, and a later fetch of A goes to an empty slot. This is NOTES.md's open question, and will be usual after a plain check-out while there's compaction to do.
2. **`LOST` on a move can put two sets in one real slot.** Red shelves E at its target, and its scanner dies. Blue takes the job over, finds the old slot empty and sends `LOST`. `CHECKIN fay F` is then given the slot that E is in, and `FOUND` at that slot gets `ERR wrong_slot`.
3. **A put-back can call off a swap that it had no part in.** A is fetched, ann's X takes its slot, and X is fetched in a swap for Y. `PUTBACK ann A` releases Y, as the ticket asks, but the reply doesn't say so. After `CHECKIN fay F`, `CHECKIN ann Y` gets `ERR full`.
4. **A dead scanner's job waits unseen.** Red is sent for A and goes silent. Blue gets `ERR no_work`, and `CANCEL` gets `ERR busy`. No request lists jobs, so someone has to look that set up before they know to `TAKE` it.
5. **A no-show that's returned by `CHECKIN` leaves its swap's slot reserved** until someone releases it, and `PUTBACK` then gets `ERR stored`.
6. **A confirmed change can be missing after the data files are disturbed.** With the log's last 3 bytes cut off after a kill, the server started without the last check-in. With the folder swapped for a copy while it ran, it confirmed one more check-in, which the copy lacked, and then answered `ERR down`. Only the server's log tells of either. Without `DATA_THERE=1`, a mistyped `--data` gives out R01-L1-P01 again.
7. **The gaps that were settled earlier are still there.** A check-out straight after a check-in sends a worker at once, and a mistyped customer keeps the tag. Two scanners with one name get the same job. A four-digit token was guessed in under a second from a local address. One device's repeats can fill the memory, which stops hand-backs too.

### What I tried, with no bug found
- 720,000 random requests to the built server, with odd tags and 4,300 kills, stops and changes of layout. Every reply matched a separate model, written for this review.
- Strangers, wrong roles, bad numbers and labels, bytes that aren't text, lines at the limit, cut-off and pipelined lines, odd `--settle` values, a terminal that's silent for 70 seconds, and 2 million requests on one connection.
- A put-back racing two check-ins for the last slot, 500 times. 40 kills and stops while 16 counters checked in, which lost none of 25,827 confirmed sets.
- Each data file removed, emptied, cut and altered, a linked folder, a second server on one folder, and a log that can't grow.
- Memory filled by one long history, by one customer's check-ins and by swaps, with restarts after each. slow/largest.sh passes.

## 2027-01-07, second review, of 2b63879
I found no new bug. The code is the same as in the review above, so its bug and its gaps stand. I looked where it didn't: upgrades, a failing disk, floods of connections, the clock, the token lists, and memory over many seasons.

### For the owner to decide
I saw each of these. They're as README.md or NOTES.md describes, or are the server library's way, but could hurt a user.
1. **Fetches can stop before any check-in has been refused.** README.md says that check-ins are refused first, but memory grows in jumps, which can cross most of the room between NOTES.md's two limits.
   - With `STET_MEMORY=44M` and 2,000 slots, 1,800 customers swap each season: all the `SWAP`s, then the fetches, then the check-ins. In season 22 the first refusals were `ERR down` to the scanners, with 799 sets still to fetch. The log's 60% warning had come only during that season's `SWAP`s. It was the same at 48M, with 136 sets left.
   - With `STET_MEMORY=23M` and the largest layout, 32,769 check-ins and a check-out were accepted, and then `NEXT` got `ERR down`, in 3 runs of 4.
2. **Under a limit that's smaller than its data, the server says `listening` and never answers.** Twenty of those seasons take 20 MB. Restarted with `STET_MEMORY` of 16M to 21M, it didn't answer `HELLO` in 100 seconds, and didn't exit, so a supervisor would think it well. The log gives the reason, and a larger limit brought it back.
3. **Setting the clock back ends the settling time.** With `--settle 10m` and a lower rack free, C is checked in, and `NEXT` gets `ERR no_work`. The clock goes back 15 minutes, and `NEXT` at once gives a move of C, which may not have reached its slot. I tried this on the simulated clock.
4. **One signed-in device that leaves its connections open can lock the others out.** After 409 of them at 16M, or 1,638 at 64M, a counter's new connection was closed with no reply. Open connections went on working.
5. **A token list with the wrong separator starts with no warning.** With `COUNTER_TOKENS='desk:TOKEN1 till:TOKEN2'`, or a semicolon for the space, desk gets `ERR denied` for TOKEN1.

### What I tried, with no bug found
- 120 upgrades from five earlier builds, each made from its own commit, after random work and a stop or a kill. Look-ups were unchanged, and the next 300 random steps got the same answers from both builds. Going back either worked or was refused, and harmed no data.
- Upgrades under the same limit after an earlier build had filled its memory. They worked whenever that build had saved its last snapshot, and were otherwise refused with a reason.
- 968 runs of the built server, each with an I/O error, a full disk or a kill set for one of its reads, writes, syncs or truncations, from its start through six put-backs to its stop. Every `OK` was kept, no `ERR down` changed a set, no put-back was parted from its release, and the data always opened again. Power failures were only simulated.
- 4,000 strangers' connections at once, 100 devices that never read their replies, and SIGTERM, SIGINT and SIGHUP during 2,000 pipelined check-ins.
- 22 odd or malformed token lists, none of which put a token in the log, and odd `--data` paths.
- One customer with all 88,209 slots. Each request that I timed took under 15 ms, a change took under 0.1 s while 32 scanners polled without a pause, and a start after a kill with 64 open jobs took about a second.
