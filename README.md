# Tire hotel

This is a TCP server for a shop that stores its customers' tire sets between seasons. Counter terminals check sets in and out. The server picks the slots, sends workers' scanners to fetch sets, plans the moves that gather the rest into the lower racks, and keeps every set's history on disk.

The hotel's rules are [proved](#whats-proved), such as that two sets never share a slot, and that a worker is always sent to the customer's own set. The code that reads requests, writes replies and keeps the data through a crash is [only tested](#whats-only-tested).

## Trying it
Build the server, and start it on an empty folder, with one counter called desk and one scanner called red.

```bash
stet build
export COUNTER_TOKENS=desk:4f1c9a7e2b8d6053
export SCANNER_TOKENS=red:9d3e5b1a7c0f2468
tmp/main --listen 127.0.0.1:7000 --racks 20 --levels 4 --positions 25 --data "$(mktemp -d)"
```

Most of a shop's work is the seasonal swap. Here Ann leaves her summer tires, and comes back in spring to swap them for the winter ones on her car. A worker fetches the summer set, and its slot is kept until the winter set is checked in. Once the server says `listening`, paste this into bash in another terminal. The first three lines connect the two devices.

```bash
exec 3<>/dev/tcp/127.0.0.1/7000 4<>/dev/tcp/127.0.0.1/7000
desk() { echo "$*" >&3; read -r reply <&3; echo "$reply"; }
red() { echo "$*" >&4; read -r reply <&4; echo "$reply"; }

desk HELLO counter 4f1c9a7e2b8d6053
red HELLO scanner 9d3e5b1a7c0f2468
desk CHECKIN ann SUMMER
desk SWAP ann SUMMER WINTER
red NEXT
red DONE 1 SUMMER R01-L1-P01
desk SHOW WINTER
desk CHECKIN ann WINTER
desk SHOW SUMMER
```

It prints a reply for each request. `R01-L1-P01` is the label of the slot at rack 1, level 1, position 1.

```text
OK desk
OK red
OK R01-L1-P01
OK wanted R01-L1-P01
OK fetch 1 SUMMER ann R01-L1-P01
OK
OK WINTER ann reserved R01-L1-P01
OK R01-L1-P01
OK SUMMER ann away
```

Press Ctrl-C in the first terminal to stop the server.

## The protocol
A request is one line of words. A customer, and the tag on a set, are each 1 to 64 printable ASCII characters with no spaces.

| Who | Request | What it does | After `OK` |
|-|-|-|-|
| both | `HELLO counter TOKEN`, `HELLO scanner TOKEN` | Signs in, as the first line | the device's name |
| counter | `CHECKIN CUSTOMER TAG` | Gives the set the lowest free slot, counting its own reserved one unless that's closed. Ends its swap | its label |
| counter | `PUTBACK CUSTOMER TAG` | Checks the set in at the slot that it was last fetched from, and releases any other of the customer's sets that has that slot reserved. If the slot is otherwise taken, closed or gone, the set gets the one that `CHECKIN` would give it, so compare the label with the chalked one | its label |
| counter | `CHECKOUT CUSTOMER TAG` | Puts the set in line to be fetched | its *place* |
| counter | `CANCEL CUSTOMER TAG` | Takes it out of line, unless it's being fetched. Ends its swap | |
| counter | `SWAP CUSTOMER OUT IN` | Checks the set OUT out, if it isn't already. Once it's fetched, its slot is reserved for IN, which is a new tag or a set that's away | OUT's *place* |
| counter | `RELEASE CUSTOMER IN` | Ends a swap and any reservation, but not OUT's check-out | |
| scanner | `NEXT` | Starts a job, or repeats the one that the scanner has. After `ERR no_work`, ask again in a few seconds | a *job* |
| scanner | `DONE NUMBER TAG LABEL` | Ends a job. Scan the slot that a fetch takes from, or that a move goes to | |
| scanner | `LEAVE NUMBER TAG LABEL` | Gives a job up, with the set in its old slot | |
| scanner | `TAKE TAG` | Takes over the set's job from a dead scanner. Find the set first, since it may be in either slot or on a cart | a *job* |
| scanner | `LOST NUMBER TAG LABEL` | Ends a job whose set is missing. Scan the slot where it should be. The set keeps a move's target too, since it may be there | |
| scanner | `FOUND TAG LABEL` | Says that a lost set is in a slot that it holds, so that it gets jobs again. It gives up any other | |
| both | `CLOSE LABEL`, `OPEN LABEL` | Takes a slot out of use, or puts it back. A closed slot isn't free, even when it's empty | |
| both | `SHOW TAG` | Finds a set | a *set* |
| both | `SLOT LABEL` | Finds the set that holds a slot | a *set*, or else `empty` or `closed` |
| both | `SETS CUSTOMER [AFTER_TAG]` | Lists up to 100 of a customer's sets, by tag | a count, then a line for each *set* |
| both | `HISTORY TAG [SKIP]` | Lists up to 100 events, oldest first | a count, then lines of `TIME EVENT LABEL DEVICE` |
| both | `CLOSED [AFTER_LABEL]` | Lists up to 100 closed slots, lowest first, whether empty or not | a count, then a line for each label |
| both | `SWAPS [AFTER_TAG]` | Lists up to 100 of the swaps' incoming sets, by tag | a count, then a line for each *set* |
| both | `LAYOUT` | Gives the warehouse's size | `RACKS LEVELS POSITIONS` |

- A set *holds* the slot that it's in, is being moved to or has reserved. One that's lost in a move holds both slots until it's found.
- A *job* is `fetch NUMBER TAG CUSTOMER LABEL` or `move NUMBER TAG CUSTOMER FROM TO`.
- A *set* is `TAG CUSTOMER`, and then `away` or its place. A swap's IN has `expected OUT` until OUT is fetched, and then `reserved LABEL`.
- A *place* is `stored LABEL` or `wanted LABEL`. While a worker has the set, `fetching SCANNER` or `moving SCANNER TO` follows, and while it's lost, `lost` does, or `lost TO` if that was in a move.
- An event is `checked_in`, `checked_out`, `canceled`, `fetch_started`, `fetched`, `move_started`, `moved`, `left`, `taken_over`, `lost` or `found`, or for a swap's IN, `expected`, `reserved` or `released`.

A refusal is `ERR` and a word from [src/refusal.stet](src/refusal.stet), and changes nothing. Nor does `ERR down`, which means that the disk or the memory is full or failing. After `ERR unsure`, or no reply, the change may have been made, so ask `SHOW` or `NEXT`. The server closes the connection after a failed sign-in, an unknown command or a line of over 1,024 bytes.

## Running it in a shop
- Give each device a name and a random token, such as `openssl rand -hex 16` prints. Put commas between the devices, as in `SCANNER_TOKENS=red:TOKEN1,blue:TOKEN2`. A token that has a space or a semicolon in it stops the start, with status 2.
- There can be up to 99 racks, of 9 levels with 99 positions. A restart may change the numbers, unless that takes away a slot that a set holds.
- `--data DIR` is where the data is saved, `data` by default. After the first start, set `DATA_THERE=1`. Otherwise a wrong path starts an empty hotel, which gives out slots that are in use.
- `--settle 10m` is how long compaction leaves a set alone after it's put down, so that one which was just checked in has time to reach its slot.
- Connections aren't encrypted, so keep the port inside the shop's network.
- Stop the server with SIGTERM before you upgrade it, and copy the data folder, since an earlier build may refuse what a later one has saved.

### Limits
- Reservations never lapse. A swap's slot is kept until its incoming set is checked in or released, so look for forgotten ones with `SWAPS`.
- After a check-out that isn't a swap, nothing keeps the set's slot for a `PUTBACK`. The next check-in or move may take it.
- A set can't be written off. One that never turns up keeps its slot, or both if it was lost in a move, so a restart can't take them away.
- A job never times out, and no request lists the jobs. So a dead scanner's job waits unseen, until someone looks its set up and has another scanner `TAKE` it.
- If the log of changes in the data folder has been cut short, the server opens it without its last change, even one that was confirmed. Only its messages on standard error tell of that.

### Memory
All the data is kept in memory, and takes about 100 bytes an event and 1 KB a set. The limit is `STET_MEMORY`, or else the machine's. As it fills:
1. `CHECKIN`, `PUTBACK` and `SWAP` get `ERR down`, while there's still room to hand back every set in the racks. So in ordinary seasons, every swap that was accepted is fetched, and every stored set can be checked out and fetched. Raise the limit when the log says that 60% is in use, or at the first `ERR down`, which comes sooner if the racks hold many sets.
2. That room is enough for a check-out, a fetch and about one move of each set. The promise stops when something else uses it up: a device that keeps repeating changes, jobs that are left or lost again and again, thousands of slots being closed, many more connections, or a restart under a lower limit. Every change and `NEXT` then gets `ERR down`. Data that an earlier build filled the memory with may not have that room either.
3. Look-ups go on, under any limit from 16M, which is the smallest that's allowed. That's tested with 49 connections all asking at once.

If the limit is too small for the data that's saved, the server doesn't say `listening`, but exits with status 1 and leaves the data as it was. One that filled its memory still starts under the same limit.

The server takes about 25 open connections for each MB of the limit, and three quarters of its limit on open files at most. Beyond that, a new one is closed with no reply, so a device that keeps leaving connections open can lock the others out. Fewer fit when the memory is full, about 200 at 16M and 500 at 64M, and connections are reset beyond that.

## What's proved
These hold for the server's records, whatever requests it gets while it's running. That a restart or a crash brings the same records back is only tested.

`stet prove --thorough` checks the proofs. `Hotel.execute`, in [src/hotel.stet](src/hotel.stet), lists its claims under the headings below, and [src/claims/](src/claims) has a file for each. The claims on look-ups are in src/queries.stet, and those on access are in src/talk.stet and src/access.stet.

**Slots**
- Each stored set has one slot, and no two sets have the same one. A move's target is in a lower rack, and until the move ends, no other set is in it or is being moved there.
- A set enters the racks only by its own check-in or put-back.
- A check-in gets the lowest free slot, counting its own reserved one unless that's closed. It's refused only if the tag is another customer's, the set is stored already, or there's no such slot.
- A set changes slot only by a scan at its move's target, which ends the move or finds the set there. It leaves only by a scan at its own slot, after its check-out.
- Changing the layout or the settling time changes no set or swap. It's refused just when it would take away a slot that a set holds.
- Every slot's label reads back as that slot, and nothing else does.

**Closed slots**
- A closed slot isn't free. No check-in or put-back, and no move that starts, is given one.
- Any slot in the layout can be closed or opened, and that changes no other slot, and no set, job, swap or history. Nothing else closes or opens a slot, not even a new layout that takes it away.

**Check-outs and jobs**
- A stored set that isn't checked out yet can be, even during a move, in its owner's name and no other.
- A check-out stands until the set is fetched, or it's canceled in the owner's name. It can be canceled unless the set is being fetched.
- A scanner that asks for work is refused only if it has no job, and no set can be fetched or moved. If it has a job, it's told that one again.
- A scanner that has no job gets the waiting fetch that's first in line. If none waits, it gets a move to the lowest free slot, of the highest set that has settled, has no job and isn't lost.
- A check-out goes to the end of the line, as does a fetch that's left, and the others keep their order.
- Every job that's given out names the set's owner and its present slot. A scanner has one job at a time, and a job's number is never used again.
- A job ends by its own scanner's scan of the right number, tag and slot, which is always accepted, and by no other scan. It changes hands only by `TAKE`, which any scanner that has no job may do.

**Lost sets**
- A set is lost only by `LOST`, which is accepted just when `LEAVE` would be. That ends its job, and leaves its slot, its check-out and its place in line as they were. It keeps a move's target too.
- No worker is sent for a lost set, and it holds up no other fetch or move. While it's lost it gives up no slot, and no other set is put in one of them, is sent there or has it reserved.
- It stays lost until a `FOUND` at a slot that it holds, which is always accepted. It's then in that slot, holds no other, and starts its settling time.

**Swaps**
- A swap starts only by `SWAP`, which is accepted just when OUT is the customer's and stored, IN is new or theirs and away, and neither is in a swap. OUT is then checked out, and keeps any place in line that it had. IN is the customer's, and expected.
- The `DONE` of OUT's fetch reserves OUT's slot for IN, in the same step. Nothing else reserves a slot.
- A reserved slot holds no set, and no other set is put in it, is sent there or has it reserved.
- If a set's reserved slot is open, its owner's check-in is accepted, even in full racks.
- A swap ends just when IN is checked in, put back or released, or OUT's check-out is canceled, so it never lapses. Only the last of those changes OUT.
- IN is released by `RELEASE`, which is accepted just when it names a swap's IN and its owner, or by a put-back, as below.

**Put-backs**
- `PUTBACK` is accepted just when the set is the customer's, is away, has been fetched, and there's a slot for it. The set is then in the slot that the counter is told, and its settling time starts.
- If a set has ever been fetched and its reserved slot is open, its owner's put-back is accepted, even in full racks.
- A set that's put back gets its old slot, the one that it was last fetched from, if that's free, or is open and reserved for one of the customer's sets. Otherwise it gets the slot that a check-in would.
- If the old slot is reserved for another of the customer's sets, that set is released in the same step, and not at all if the put-back is refused.
- A put-back changes no set that's in the racks, and no other customer's swap.

**History and look-ups**
- A refused request changes nothing. Any other changes at most one set, or the two of one swap, or a set that's put back and the one that it releases.
- A set never changes owner, and its history is only added to.
- Each change to a set adds exactly one event, with what happened, the slot, and the request's device and time. Nothing else adds one. The start and the end of a swap count as changes to IN, and to OUT only if they check it out or cancel that.
- `SHOW` finds any set that was ever checked in or expected. `SLOT` finds the set that holds a slot, says `empty` just when it's free, and says `closed` just when it's closed, in the layout and has no set.
- `SHOW`, `SLOT`, `SETS` and `SWAPS` give each set's own owner, place and swap. `SETS` lists nobody else's sets, `SWAPS` only incoming ones, and `CLOSED` only closed slots that are in the layout.

**Access**
- A connection can't look anything up or change anything until the server library has accepted its token, from its role's list. Each change is then made in that device's name, and only if it's that role's work.

### Where the proofs stop
- They cover the hotel's rules and who may use them. Reading a request, giving it the time, passing it to the rules, saving it and writing the reply are only tested. So is reading the flags and the lists of tokens.
- A request that they call accepted can still get `ERR down` when the disk or the memory is full or failing, even a check-in whose slot is reserved.
- "Its owner's name" is the customer that the counter sends. Any counter can send any name, and `SHOW` gives it, so it's up to staff to know who's asking.
- They say when a request is refused, but not with which word, apart from `no_work` and `SHOW`'s `missing`.
- They're about the records, and can't know that a worker put a set where the scan says.

## What's checked at run time
- When a snapshot is loaded, it's checked against the rules on slots and swaps, on one job for each scanner and on lost sets.
- The counters of jobs and turns are checked for overflow, and a device's name is checked again when it signs in.

## What's only tested
`stet test --thorough --scripts` runs the tests. They check these things, which no proof covers.
- Simultaneous requests match some serial order.
- Confirmed changes survive crashes, power failures and a bad disk, and a crash never parts a put-back from its release.
- A snapshot brings back the hotel that this build or an earlier one saved, with its closed slots, lost sets and swaps.
- Requests are read, and replies and refusals are worded, as the protocol says.
- Compaction finishes.
- `SETS`, `SWAPS` and `CLOSED` leave nothing out, `HISTORY` and `LAYOUT` report what's recorded, and listings come in order and in pages.
- A right token signs in and may do its role's work, guessing is throttled, and no token reaches a reply, the log or the disk.
- A disk that's full or failing gives `ERR down` or `ERR unsure`.
- Check-ins, put-backs and `SWAP` are the first to be refused when memory is short, and the stored sets can then be handed back. Look-ups go on when it's full, and a server with too small a limit exits.

The tests in src/scenes/ run the whole server on a simulated network, disk and clock. Generated requests, clock changes and restarts with other layouts run against both the rules and the whole server, and the replies are compared with a plain model's, in src/model.tests.

test/readme.py runs the example above. test/run.py plays a busy spring against the built server, and slow/largest.sh does so with all 88,209 slots. Both go on to close every slot, lose sets, start a swap of every set in full racks, and put no-shows' sets back. test/memory.py fills its memory and restarts it, test/seasons.py fills it with ordinary seasons, and test/look_ups.py asks for the longest replies once it's full. slow/memory.sh runs them for hotels of many shapes. test/small_limits.py restarts it under limits that are barely enough, or too small.
