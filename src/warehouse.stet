// Which set is in which slot. Only this module can change that.
must only panic explicitly

import bytes { Bytes }
import ./names { Device, Tag }
import ./refusal { Refusal }
import ./slots { Layout, Slot }

// A set's time in the racks, from its check-in until it's fetched.
pub data Stay {
  slot: Slot,  // During a move, this is the slot that it's coming from.
  put_down_at: Moment,
  turn: Int? = none,  // Its place in the line of check-outs, if it has been checked out.
  job: Job? = none,
  is_lost: Bool = false,      // A worker couldn't find it. It keeps its slot and its turn.
  lost_target: Slot? = none,  // If it was lost in a move, it may be at that move's target.
}

// Returns the slot that the set is being moved to, or was when it was lost.
pub fn Stay.target(self) -> Slot? {
  if @job is some(job) and job.task is :move(to) { to } else { @lost_target }
}

// Whether a worker may be sent for the set.
pub fn Stay.is_available(self) -> Bool { @job is none and not @is_lost }

pub fn Stay.is_being_fetched(self) -> Bool { @job is some(job) and job.task is :fetch }

// Returns the stay of this set once a worker has put it in `slot`. It keeps its turn, has no job,
// isn't lost, and starts its settling time.
fn Stay.put_down_in(self, slot: Slot, now: Moment) -> Stay {
  Stay { slot, put_down_at: now, turn: @turn }
}

// The set has been checked out, and only waits for a worker to fetch it.
pub spec fn Stay.is_waiting(self) -> Bool { @turn is not none and @job is none and not @is_lost }

pub spec fn Stay.is_ahead_of(self, other: Stay) -> Bool {
  @turn is some(turn) and other.turn is some(other_turn) and turn < other_turn
}

spec fn Stay.uses_slot(self, slot: Slot) -> Bool { @slot == slot or @target() == slot }

// A worker's trip to a set. A number is never used again, so a late scan can't end a newer job.
pub data Job { number: Int, scanner: Device, task: Task }

pub type Task = fetch | move(to: Slot)

// What a worker scanned to end a job: the set's tag, and the label of a slot.
pub data Scan { job_number: Int, tag: Tag, slot: Slot }

// How far a swap has got, for the set that's coming in. It's expected until the outgoing set has
// been fetched, and then has the slot that that one was taken from.
pub type Swap = expected(outgoing: Tag) | reserved(Slot)

pub type Warehouse {
  pub readonly layout: Layout,
  pub readonly stays: Map<Tag, Stay> = Map(),
  // The set that's in each slot, has it as its target or has it reserved. Any other slot is empty.
  pub readonly holders: Map<Slot, Tag> = Map(),
  // The slots that are out of use. One stays here even while the layout lacks it.
  pub readonly closed: Set<Slot> = Set(),
  pub readonly swaps: Map<Tag, Swap> = Map(),  // by the incoming set's tag
  // The incoming set of each swap, by the tag of the outgoing one, until that has been fetched.
  pub readonly incoming_for: Map<Tag, Tag> = Map(),
  pub readonly turns_given: Int = 0,
  pub readonly jobs_given: Int = 0,
}
  // Each set holds its slot, and any target, which is in a lower rack.
  claim every tag, stay in @stays { @holders.get(stay.slot) == tag }
  claim every tag, stay in @stays {
    if stay.target() is some(to) { @holders.get(to) == tag and to.rack < stay.slot.rack }
  }

  // An incoming set is away. It holds its reserved slot, or waits for a set that's checked out.
  claim every tag, swap in @swaps {
    not @stays.has(tag) and match swap {
      :expected(outgoing) => @incoming_for.get(outgoing) == tag
      :reserved(slot) => @holders.get(slot) == tag
    }
  }

  claim every outgoing, tag in @incoming_for {
    @swaps.get(tag) == :expected(outgoing) and @stays.get(outgoing)?.turn is not none
  }

  // No other slot is held, so none goes to waste.
  claim every slot, tag in @holders {
    @layout.has(slot)
      and ((@stays.get(tag) is some(stay) and stay.uses_slot(slot))
        or @swaps.get(tag) == :reserved(slot))
  }

  // Nobody is sent to fetch a set that hasn't been checked out.
  claim every _, stay in @stays {
    if stay.is_being_fetched() { stay.turn is not none }
  }

  // Nobody is sent for a lost set, and no other set keeps the target of a move that has ended.
  claim every _, stay in @stays {
    if stay.is_lost { stay.job is none } else { stay.lost_target is none }
  }

  // A scanner has one job at a time, and `jobs_given` has counted it.
  // allow(slow-guard): the inner loop runs once for each scanner that has a job.
  claim every tag, stay in @stays {
    if stay.job is some(job) {
      job.number <= @jobs_given and every other_tag, other in @stays {
        other_tag == tag or other.job?.scanner != job.scanner
      }
    }
  }

  // The next turn comes after all that are in line.
  claim every _, stay in @stays {
    if stay.turn is some(turn) { turn <= @turns_given }
  }

pub proof fn sets_never_share_a_slot(racks: Warehouse, one: Tag, other: Tag) {
  require one != other and racks.stays.has(one) and racks.stays.has(other)

  spec a = racks.stays[one]
  spec b = racks.stays[other]
  claim a.slot != b.slot
  claim if a.job is some(job) and job.task is :move(to) {
    to.rack < a.slot.rack and to != b.slot and b.job?.task != :move(to)
  }

  claim if a.lost_target is some(to) {
    to != b.slot and b.job?.task != :move(to) and b.lost_target != to
  }
}

pub proof fn a_reserved_slot_is_empty(racks: Warehouse, tag: Tag, slot: Slot) {
  require racks.swaps.get(tag) == :reserved(slot)

  claim racks.layout.has(slot) and not racks.is_free(slot)
  claim every _, stay in racks.stays {
    stay.slot != slot and stay.job?.task != :move(slot) and stay.lost_target != slot
  }

  claim every other, swap in racks.swaps { other == tag or swap != :reserved(slot) }
}

pub Warehouse is Bytes { incoming_for as "replacements" }

pub fn Warehouse.new(layout: Layout) -> Warehouse { Warehouse { layout } }

pub spec fn Warehouse.fits(self, layout: Layout) -> Bool {
  (every _, stay in @stays {
    layout.has(stay.slot) and if stay.target() is some(to) { layout.has(to) }
  })
    and every _, swap in @swaps {
      if swap is :reserved(slot) { layout.has(slot) }
    }
}

// Fails if the new layout lacks a slot that a set is in, has as its target or has reserved.
pub fn Warehouse.set_layout(edit self, layout: Layout) fails Refusal {
  claim succeeds == (old self).fits(layout)

  if @holders.any((slot, _) => not layout.has(slot)) { fail Refusal.stored }
  @layout = layout
}

// ## Closing slots

// This only decides whether the slot is given out, so a set that holds it goes on holding it.
pub fn Warehouse.set_closed(edit self, slot: Slot, is_closed: Bool) fails Refusal {
  if not @layout.has(slot) { fail Refusal.missing }
  if is_closed { @closed.add(slot) } else { @closed.swap_remove(slot) }
}

// ## Checking in

pub fn Warehouse.is_free(self, slot: Slot) -> Bool {
  spec exists = slot.rack <= @layout.racks
    and slot.level <= @layout.levels
    and slot.position <= @layout.positions
  spec is_unused = every _, stay in @stays {
    stay.slot != slot and stay.job?.task != :move(slot) and stay.lost_target != slot
  }

  spec is_reserved = any _, swap in @swaps { swap == :reserved(slot) }

  claim result == (exists and is_unused and not is_reserved and not @closed.has(slot))

  @layout.has(slot) and not @holders.has(slot) and not @closed.has(slot)
}

pub spec fn Warehouse.is_lowest_free(self, slot: Slot) -> Bool {
  @is_free(slot) and every other: Slot { slot <= other or not @is_free(other) }
}

// Whether a check-in of this set may be given the slot.
pub spec fn Warehouse.is_free_for(self, tag: Tag, slot: Slot) -> Bool {
  @is_free(slot) or (@swaps.get(tag) == :reserved(slot) and not @closed.has(slot))
}

pub spec fn Warehouse.is_lowest_free_for(self, tag: Tag, slot: Slot) -> Bool {
  @is_free_for(tag, slot) and every other: Slot { slot <= other or not @is_free_for(tag, other) }
}

pub fn Warehouse.lowest_free_slot(self) -> Slot? {
  claim if result is some(slot) { @is_free(slot) }
  claim every slot: Slot {
    if @is_free(slot) { result is some(lowest) and lowest <= slot }
  }

  for rack in 1..=@layout.racks {
    for level in 1..=@layout.levels {
      for position in 1..=@layout.positions {
        slot = Slot { rack, level, position }
        if not @holders.has(slot) and not @closed.has(slot) { return slot }
      }
    }
  }

  none
}

// Returns the lowest free slot, counting the set's own reserved one as free unless it's closed.
fn Warehouse.lowest_slot_for(self, tag: Tag) -> Slot? {
  lowest = @lowest_free_slot()
  some(:reserved(own)) = @swaps.get(tag) else return lowest
  if @closed.has(own) or (lowest is some(free) and free < own) { lowest } else { own }
}

// Gives a set the lowest slot that it may have, and returns that. This ends a swap that expects it.
pub fn Warehouse.check_in(edit self, tag: Tag, now: Moment) -> Slot fails Refusal {
  if @stays.has(tag) { fail Refusal.stored }
  slot = @lowest_slot_for(tag) else fail Refusal.full
  @shelve(tag, slot, now)
  slot
}

// The same, but the set gets `old_slot` if it may have that, even if a lower one is free. This
// also ends the swap of `released`, which has that slot reserved.
pub fn Warehouse.put_back(edit self, tag: Tag, old_slot: Slot, released: Tag?, now: Moment) -> Slot
    fails Refusal {
  proved require not @stays.has(tag)
  proved require if released is some(incoming) { @swaps.get(incoming) == :reserved(old_slot) }

  holder = @holders.get(old_slot)
  is_taken = holder is not none and holder != tag and holder != released
  is_usable = @layout.has(old_slot) and not @closed.has(old_slot) and not is_taken
  slot = if is_usable { old_slot } else { @lowest_slot_for(tag) else fail Refusal.full }

  // Nothing is undone after a refusal, so this has to wait until the set is sure of a slot.
  if released is some(incoming) { @end_swap(incoming) }
  @shelve(tag, slot, now)
  slot
}

fn Warehouse.shelve(edit self, tag: Tag, slot: Slot, now: Moment) {
  proved require not @stays.has(tag) and @is_free_for(tag, slot)

  @end_swap(tag)
  @stays[tag] = Stay { slot, put_down_at: now }
  @holders[slot] = tag
}

// ## Checking out

pub spec fn Warehouse.is_last_in_line(self, tag: Tag) -> Bool {
  @stays.get(tag) is some(last)
    and last.turn is not none
    and every other, stay in @stays { other == tag or stay.turn is none or stay.is_ahead_of(last) }
}

// Puts a set at the end of the line of check-outs.
pub fn Warehouse.check_out(edit self, tag: Tag) fails Refusal {
  edit stay = @stays.get(tag) else fail Refusal.away
  if stay.turn is not none { fail Refusal.wanted }
  @turns_given += 1
  stay.turn = @turns_given
}

// Takes a set out of the line, and ends its swap. It's too late once its fetch has started.
pub fn Warehouse.cancel(edit self, tag: Tag) fails Refusal {
  stay = @stays.get(tag) else fail Refusal.away
  if stay.turn is none { fail Refusal.not_wanted }
  if stay.is_being_fetched() { fail Refusal.busy }
  if @incoming_for.get(tag) is some(incoming) { @end_swap(incoming) }
  @stays[tag].turn = none
}

// ## Swaps

// Checks `outgoing` out, unless it's in line already, and expects `incoming` in its place.
pub fn Warehouse.start_swap(edit self, outgoing: Tag, incoming: Tag) fails Refusal {
  proved require @stays.has(outgoing)

  if @stays.has(incoming) { fail Refusal.stored }
  if @incoming_for.has(outgoing) or @swaps.has(incoming) { fail Refusal.swapping }
  if @stays[outgoing].turn is none { @check_out(outgoing) }
  @swaps[incoming] = :expected(outgoing)
  @incoming_for[outgoing] = incoming
}

// Ends the incoming set's swap. Returns the slot that was reserved, or else the outgoing set's.
pub fn Warehouse.release(edit self, incoming: Tag) -> Slot fails Refusal {
  swap = @swaps.get(incoming) else fail Refusal.not_expected
  slot = match swap {
    :expected(outgoing) => @stays[outgoing].slot
    :reserved(reserved) => reserved
  }

  @end_swap(incoming)
  slot
}

// Ends a swap and any reservation, but no check-out.
fn Warehouse.end_swap(edit self, incoming: Tag) {
  swap = @swaps.swap_remove(incoming) else return
  match swap {
    :expected(outgoing) => _ = @incoming_for.swap_remove(outgoing)
    :reserved(slot) => _ = @holders.swap_remove(slot)
  }
}

// ## Jobs

// Returns the set that the scanner's job is for, if it has one.
pub fn Warehouse.tag_handled_by(self, scanner: Device) -> Tag? {
  claim if result is some(tag) {
    @stays.get(tag)?.job?.scanner == scanner
  } else {
    @is_idle(scanner)
  }

  for tag, stay in @stays {
    if stay.job is some(job) and job.scanner == scanner { return tag }
  }

  none
}

pub spec fn Warehouse.is_idle(self, scanner: Device) -> Bool {
  every _, stay in @stays { stay.job?.scanner != scanner }
}

// Whether the scanner has no job, and there's a set that only waits for a worker to fetch it.
pub spec fn Warehouse.has_fetch_for(self, scanner: Device) -> Bool {
  @is_idle(scanner) and any _, stay in @stays { stay.is_waiting() }
}

// A move is only to a free slot in a lower rack.
fn Warehouse.can_move(self, from: Slot, to: Slot) -> Bool { @is_free(to) and to.rack < from.rack }

// A fetch is only for a set that has been checked out.
pub fn Warehouse.can_start(self, tag: Tag, task: Task) -> Bool {
  stay = @stays.get(tag) else return false
  if not stay.is_available() { return false }
  match task {
    :fetch => stay.turn is not none
    :move(to) => @can_move(stay.slot, to)
  }
}

pub fn Warehouse.start(edit self, scanner: Device, tag: Tag, task: Task) {
  proved require @can_start(tag, task) and @is_idle(scanner)

  @jobs_given += 1
  @stays[tag].job = Job { number: @jobs_given, scanner, task }
  if task is :move(to) { @holders[to] = tag }
}

// Ends a job, and returns what it was. A fetch is scanned at the slot that the set is taken from,
// and a move at the one that it's put in. A swap's fetch reserves its slot for the incoming set.
pub fn Warehouse.finish(edit self, scanner: Device, scan: Scan, now: Moment) -> Task fails Refusal {
  job = @scanned_job(scanner, scan)
  stay = @stays[scan.tag]
  match job.task {
    :fetch => {
      if scan.slot != stay.slot { fail Refusal.wrong_slot }
      @stays.swap_remove(scan.tag)
    }
    :move(to) => {
      if scan.slot != to { fail Refusal.wrong_slot }
      @stays[scan.tag] = stay.put_down_in(to, now)
    }
  }

  if job.task is :fetch and @incoming_for.swap_remove(scan.tag) is some(incoming) {
    @swaps[incoming] = :reserved(stay.slot)
    @holders[stay.slot] = incoming
  } else {
    @holders.swap_remove(stay.slot)
  }

  job.task
}

// Ends a job with the set still in its slot. A fetch goes to the end of the line, so that one which
// can't be done doesn't hold up the others.
pub fn Warehouse.leave(edit self, scanner: Device, scan: Scan, now: Moment) fails Refusal {
  job = @scanned_job(scanner, scan)
  stay = @stays[scan.tag]
  if scan.slot != stay.slot { fail Refusal.wrong_slot }
  var left = stay.put_down_in(stay.slot, now)
  match job.task {
    :fetch => {
      @turns_given += 1
      left.turn = @turns_given
    }
    :move(to) => _ = @holders.swap_remove(to)
  }

  @stays[scan.tag] = left
}

// Hands a job to another scanner. Jobs don't time out, because only someone who looks at the racks
// can tell how far the first worker got.
pub fn Warehouse.take_over(edit self, scanner: Device, tag: Tag) fails Refusal {
  job = @stays.get(tag)?.job else fail Refusal.no_job
  if @tag_handled_by(scanner) is not none { fail Refusal.busy }
  @jobs_given += 1
  @stays[tag].job = Job { number: @jobs_given, scanner, task: job.task }
}

// Fails unless the scanner has the job that it names, and scanned that job's set.
fn Warehouse.scanned_job(self, scanner: Device, scan: Scan) -> Job {
  if @stays.get(scan.tag)?.job is some(job) and job.matches(scanner, scan) { return job }
  if @stays.any((_, stay) => stay.job is some(job) and job.matches(scanner, scan)) {
    fail Refusal.wrong_set
  }

  fail Refusal.no_job
}

fn Job.matches(self, scanner: Device, scan: Scan) -> Bool {
  @scanner == scanner and @number == scan.job_number
}

// ## Lost sets

// Ends a job whose set isn't in its slot. A move's target stays held, since the set may be there.
pub fn Warehouse.report_lost(edit self, scanner: Device, scan: Scan) fails Refusal {
  _ = @scanned_job(scanner, scan)
  stay = @stays[scan.tag]
  if scan.slot != stay.slot { fail Refusal.wrong_slot }
  @stays[scan.tag] = Stay { ..stay, job: none, is_lost: true, lost_target: stay.target() }
}

// Records that a lost set is in one of the slots that it holds, and gives up any other.
pub fn Warehouse.report_found(edit self, tag: Tag, slot: Slot, now: Moment) fails Refusal {
  stay = @stays.get(tag) else fail Refusal.not_lost
  if not stay.is_lost { fail Refusal.not_lost }
  if slot != stay.slot and slot != stay.lost_target { fail Refusal.wrong_slot }
  if stay.lost_target is some(to) {
    @holders.swap_remove(if slot == to { stay.slot } else { to })
  }

  @stays[tag] = stay.put_down_in(slot, now)
}

// ## Loading a snapshot

// Returns empty racks that go on counting turns and jobs from where a saved warehouse had got to.
pub fn Warehouse.resume(layout: Layout, turns_given: Int, jobs_given: Int) -> Warehouse {
  claim result.stays.is_empty() and result.swaps.is_empty()

  Warehouse { layout, turns_given, jobs_given }
}

// Closes a slot that was saved as closed, even if the layout lacks it.
pub fn Warehouse.restore_closed(edit self, slot: Slot) { @closed.add(slot) }

// Puts a saved set back, or panics if that would break one of the warehouse's rules.
pub fn Warehouse.restore(edit self, tag: Tag, stay: Stay) {
  claim every other, _ in @stays { other == tag or (old self).stays.has(other) }

  if @stays.has(tag) or not @is_free(stay.slot) { panic("a saved set has a slot to itself") }
  if @swaps.has(tag) { panic("a saved set that's stored isn't an incoming one") }
  if stay.turn is some(turn) and turn > @turns_given { panic("a saved turn has been counted") }
  if stay.lost_target is not none and not stay.is_lost {
    panic("a saved set keeps an ended move's target only if it's lost")
  }

  if stay.target() is some(to) and not @can_move(stay.slot, to) {
    panic("a saved target is a free slot in a lower rack")
  }

  if stay.job is some(job) {
    if stay.is_lost { panic("a saved set that's lost has no job") }
    if job.task is :fetch and stay.turn is none { panic("a saved fetch follows a check-out") }
    if job.number > @jobs_given { panic("a saved job has been counted") }
    if @tag_handled_by(job.scanner) is not none { panic("a scanner has one saved job at most") }
  }

  @stays[tag] = stay
  @holders[stay.slot] = tag
  if stay.target() is some(to) { @holders[to] = tag }
}

// Puts a saved swap back, or panics if that would break one of the warehouse's rules.
pub fn Warehouse.restore_swap(edit self, incoming: Tag, swap: Swap) {
  if @stays.has(incoming) or @swaps.has(incoming) { panic("a saved incoming set is away") }
  match swap {
    :expected(outgoing) => {
      if @stays.get(outgoing)?.turn is none { panic("a saved outgoing set is checked out") }
      if @incoming_for.has(outgoing) { panic("a saved outgoing set is in one swap") }
      @incoming_for[outgoing] = incoming
    }
    :reserved(slot) => {
      if not @is_free(slot) { panic("a saved reservation has a slot to itself") }
      @holders[slot] = incoming
    }
  }

  @swaps[incoming] = swap
}
