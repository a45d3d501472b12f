// All that's saved, and the commands that change it. Nothing here waits or reads the clock, since a
// restart runs the logged commands again.
must only panic explicitly

part actions, snapshot

import bytes { Bytes }
import server/state_machine
import ./names { Customer, Device, Tag }
import ./planner { Plan }
import ./refusal { Refusal }
import ./slots { Layout, Slot }
import ./warehouse { Job, Scan, Stay, Swap, Warehouse }

// What's kept about a set, even while it's on its owner's car. The events are boxed, since all the
// histories are about as long, and their lists double in the same season.
pub data Record { owner: Customer, history: List<Box<Event>> = [] }

// A list grows when its set is taken in, which can be refused, and not when one is handed back.
fn Record.add(edit self, take event: Event) {
  events_to_come = match event.kind {
    :checked_in => 5   // two for a move, and then the check-out and two for the fetch
    :checked_out => 2  // in case more moves have used that room up
    :expected => 1     // the outgoing set's fetch reserves the slot
    else => 0
  }

  @history.push(Box.of(event))
  @history.reserve(events_to_come)
}

fn Record.last_fetched_from(self) -> Slot? {
  claim (result is none) == every event in @history { event.kind != :fetched }
  claim every at, event in @history {
    if event.kind == :fetched
        and every later in at + 1..@history.size { @history[later].kind != :fetched } {
      result == event.slot
    }
  }

  @history.last_where(event => event.kind is :fetched)?.slot
}

// `slot` is where the set was once this had happened, or for :fetched, where it was taken from. For
// a set that's lost, it's where the set should be. For a swap's incoming set, it's the slot that's
// reserved, or until then the outgoing set's.
pub data Event { at: Moment, by: Device, kind: EventKind, slot: Slot }

pub type EventKind =
  | checked_in
  | checked_out
  | canceled
  | fetch_started
  | fetched
  | move_started
  | moved
  | left
  | taken_over
  | lost
  | found
  | expected
  | reserved
  | released

// `settle_time` is how long compaction leaves a set alone after it's put down.
pub data Settings { layout: Layout, settle_time: Duration }

pub type Hotel {
  pub readonly warehouse: Warehouse,
  pub readonly records: Map<Tag, Record> = Map(),
  settle_time: Duration,
}
  claim every tag, _ in @warehouse.stays { @records.has(tag) }
  claim every tag, _ in @warehouse.swaps { @records.has(tag) }

pub fn Hotel.new(settings: Settings) -> Hotel {
  Hotel { warehouse: Warehouse.new(settings.layout), settle_time: settings.settle_time }
}

pub fn Hotel.settings(self) -> Settings {
  Settings { layout: @warehouse.layout, settle_time: @settle_time }
}

pub type Action =
  | check_in(customer: Customer, tag: Tag)
  | check_out(customer: Customer, tag: Tag)
  | cancel(customer: Customer, tag: Tag)
  | next_job
  | finish(Scan)
  | leave(Scan)
  | take_over(Tag)
  | report_lost(Scan)
  | report_found(Tag, Slot)
  | set_closed(Slot, is_closed: Bool)
  | swap(customer: Customer, outgoing: Tag, incoming: Tag)
  | release(customer: Customer, incoming: Tag)
  | put_back(customer: Customer, tag: Tag)

// Who asked for an action, and when.
pub data Stamp { by: Device, at: Moment }

pub type Command = act(Stamp, Action) | configure(Settings)
pub Command is Bytes

// What a scanner is told: go to `slot` for the set with this tag.
pub data Instruction { job: Job, tag: Tag, owner: Customer, slot: Slot }

pub type Answer = put_in(Slot) | checked_out(Stay) | go(Instruction) | done

// Scanners keep asking while there's no work. What's refused here isn't logged.
pub fn Hotel.precheck(self, command: Command) fails Refusal {
  // `execute` refuses this too, so its claims on what's accepted hold for the two together.
  claim if command is :act(stamp, :next_job) and not @has_work(stamp) {
    fails Refusal.no_work
  } else {
    succeeds
  }

  if command is :act(stamp, :next_job) and @plan(stamp) is none { fail Refusal.no_work }
}

pub fn Hotel.execute(edit self, command: Command) -> Answer fails Refusal {
  spec before = old self

  // ## History and look-ups

  // The engine undoes nothing when a command is refused.
  claim if fails { identical(self, before) }

  // A set never changes owner, and its history is only added to.
  claim @keeps_records(before)

  // An action changes only the set that it names, or that its answer sends the scanner to, and the
  // incoming set of that one's swap, or the one that a put-back releases. Each change adds its one
  // event to that set's history.
  claim if succeeds and command is :act(stamp, action) and action is not :set_closed(_, _) {
    subject(action, result) is some(tag)
      and @changes_only(before, tag, before.incoming_of(action))
      and @records_change(before, stamp, tag)
  }

  // An incoming set that changes along with another is away, and gains its own event.
  claim if succeeds and command is :act(stamp, action) and before.incoming_of(action) is some(tag) {
    before.stay(tag) is none and @stay(tag) is none and @records_change(before, stamp, tag)
  }

  // ## Slots

  // A set enters the racks only by its own check-in or put-back, in its owner's name.
  claim every tag, _ in @warehouse.stays {
    if before.stay(tag) is none {
      command is :act(_, :check_in(customer, named) | :put_back(customer, named))
        and named == tag
        and @owner(tag) == customer
    }
  }

  // A check-in is refused only for another customer's tag, a stored set or full racks.
  claim if fails and command is :act(_, :check_in(customer, tag)) {
    (before.owner(tag) is some(owner) and owner != customer)
      or before.stay(tag) is not none
      or every slot: Slot { not before.warehouse.is_free_for(tag, slot) }
  }

  // A check-in is told the lowest slot that was free for it, which now holds the customer's set.
  claim if succeeds and command is :act(stamp, :check_in(customer, tag)) {
    result is :put_in(slot)
      and before.warehouse.is_lowest_free_for(tag, slot)
      and @is_put_down(tag, slot, stamp.at)
      and @owner(tag) == customer
  }

  // A set's slot changes only by a scan at its move's target, which ends the move or finds the set.
  // It leaves the racks only by a scan at its slot, after its check-out.
  claim every tag, was in before.warehouse.stays {
    if @stay(tag) is some(now) {
      now.slot == was.slot
        or (was.job?.task == :move(now.slot) and is_scan_of(command, tag, now.slot))
        or (was.lost_target == now.slot and is_find_of(command, tag, now.slot))
    } else {
      before.is_wanted(tag) and was.is_being_fetched() and is_scan_of(command, tag, was.slot)
    }
  }

  // New settings change no set, and are refused only if they'd take away a slot that's in use.
  claim if command is :configure(settings) {
    identical(@records, before.records)
      and identical(@warehouse.stays, before.warehouse.stays)
      and identical(@warehouse.swaps, before.warehouse.swaps)
      and succeeds == before.warehouse.fits(settings.layout)
      and (fails or @settings() == settings)
  } else {
    @settings() == before.settings()
  }

  // ## Closed slots

  // Any slot in the layout can be closed or opened, which changes no other slot and no set. Nothing
  // else closes or opens one, not even new settings that take it away.
  claim if command is :act(_, :set_closed(slot, is_closed)) {
    succeeds == before.warehouse.layout.has(slot)
      and (fails or @is_closed(slot) == is_closed)
      and (every other: Slot {
        other == slot or @is_closed(other) == before.is_closed(other)
      })
      and identical(@records, before.records)
      and identical(@warehouse.stays, before.warehouse.stays)
      and identical(@warehouse.swaps, before.warehouse.swaps)
  } else {
    identical(@warehouse.closed, before.warehouse.closed)
  }

  // No check-in or put-back is given a closed slot.
  claim if succeeds and result is :put_in(slot) { not @is_closed(slot) }

  // No set is headed for a closed slot unless it already was.
  claim every tag, stay in @warehouse.stays {
    if stay.target() is some(to) and @is_closed(to) { before.stay(tag)?.target() == to }
  }

  // ## Check-outs and jobs

  // The owner of a stored set can always check it out.
  claim if command is :act(_, :check_out(customer, tag)) {
    succeeds
        == (before.owner(tag) == customer
          and before.stay(tag) is not none
          and not before.is_wanted(tag))
      and (fails or @is_wanted(tag))
  }

  // The counter is told where the set is, and where it's going if it's being moved.
  claim if succeeds and command is :act(_, :check_out(_, tag) | :swap(_, tag, _)) {
    result is :checked_out(stay) and stay == @stay(tag)
  }

  // Only a check-out or a swap makes a set wanted.
  claim every tag, _ in @warehouse.stays {
    if @is_wanted(tag) and not before.is_wanted(tag) {
      command is :act(_, :check_out(customer, named) | :swap(customer, named, _))
        and named == tag
        and @owner(tag) == customer
    }
  }

  // A check-out stands until its set is fetched or its owner cancels it, whatever compaction does.
  claim every tag, _ in @warehouse.stays {
    if before.is_wanted(tag) and not @is_wanted(tag) {
      command is :act(_, :cancel(customer, named)) and named == tag and @owner(tag) == customer
    }
  }

  // The owner can cancel a check-out until a worker is sent for the set.
  claim if command is :act(_, :cancel(customer, tag)) {
    succeeds
        == (before.owner(tag) == customer
          and before.is_wanted(tag)
          and before.job(tag)?.task != :fetch)
      and (fails or not @is_wanted(tag))
  }

  // A check-out goes to the end of the line, as does a fetch that's left. No other turn changes.
  claim if succeeds and command is :act(_, action) and subject(action, result) is some(tag) {
    if action is :check_out(_, _)
        or (action is :swap(_, _, _) and not before.is_wanted(tag))
        or (action is :leave(_) and before.job(tag)?.task == :fetch) {
      @warehouse.is_last_in_line(tag)
    } else {
      not @is_wanted(tag) or @stay(tag)?.turn == before.stay(tag)?.turn
    }
  }

  // A scanner is sent to the slot that holds the set, and is the one that has the job.
  claim if succeeds and result is :go(told) {
    @stay(told.tag) is some(stay)
      and stay.slot == told.slot
      and stay.job == told.job
      and @owner(told.tag) == told.owner
      and command is :act(stamp, _)
      and told.job.scanner == stamp.by
  }

  // Only a scanner that asks is given a job.
  claim if command is :act(_, :check_out(_, tag) | :cancel(_, tag) | :swap(_, tag, _)) {
    @job(tag) == before.job(tag)
  }

  // Only a scan starts the settling time again.
  claim every tag, was in before.warehouse.stays {
    if @stay(tag) is some(now) and now.put_down_at != was.put_down_at {
      command is :act(_, :finish(_) | :leave(_) | :report_found(_, _))
    }
  }

  // The count of jobs never goes back.
  claim @warehouse.jobs_given >= before.warehouse.jobs_given

  // A job's number is never used again, so a late scan can't end a newer job.
  claim every tag, stay in @warehouse.stays {
    if stay.job is some(job) and before.job(tag) != job { job.number > before.warehouse.jobs_given }
  }

  // A job is finished by its own scanner's right scan, and by no other. A fetch then takes the set
  // out of the racks, and a move leaves it in the slot that was scanned.
  claim if command is :act(stamp, :finish(scan)) {
    if not before.is_own_job(stamp.by, scan) {
      fails
    } else if before.job(scan.tag)?.task is some(:move(to)) {
      succeeds == (scan.slot == to) and (fails or @is_put_down(scan.tag, to, stamp.at))
    } else {
      succeeds == (scan.slot == before.stay(scan.tag)?.slot) and (fails or @stay(scan.tag) is none)
    }
  }

  // A job is left by a scan at the set's old slot, where the set then stays.
  claim if command is :act(stamp, :leave(scan)) {
    succeeds == (before.is_own_job(stamp.by, scan) and scan.slot == before.stay(scan.tag)?.slot)
      and (fails or @is_put_down(scan.tag, scan.slot, stamp.at))
  }

  // A scanner that has no job can take over any other's, and the task stays the same.
  claim if command is :act(stamp, :take_over(tag)) {
    succeeds == (before.job(tag) is not none and before.warehouse.is_idle(stamp.by))
      and (fails
        or (result is :go(told) and told.tag == tag and told.job.task == before.job(tag)?.task))
  }

  // A job stays with its scanner until that one scans it, or another takes it over.
  claim every tag, was in before.warehouse.stays {
    if was.job is some(job) and @job(tag) != job {
      command is :act(stamp, action) and match action {
        :take_over(named) => named == tag
        :finish(scan) | :leave(scan) | :report_lost(scan) =>
          scan.tag == tag and stamp.by == job.scanner
        else => false
      }
    }
  }

  // A scanner that asks for a job is refused only if there's no work for it.
  claim if command is :act(stamp, :next_job) {
    if before.has_work(stamp) { succeeds and result is :go(_) } else { fails Refusal.no_work }
  }

  // A scanner that has a job is told it again, and any other starts the one that comes next.
  claim if succeeds and command is :act(stamp, :next_job) and result is :go(told) {
    if before.warehouse.is_idle(stamp.by) {
      planner.comes_next(before.warehouse, told.tag, told.job.task, stamp.at, before.settle_time)
    } else {
      identical(self, before)
    }
  }

  // While a set waits to be fetched, a scanner that has no job and asks for one is given a fetch.
  // The two claims above imply this. It's repeated on purpose, without `has_work` and `comes_next`,
  // so that a slip in one of those can't leave a customer waiting.
  claim if command is :act(stamp, :next_job) and before.warehouse.has_fetch_for(stamp.by) {
    succeeds and result is :go(told) and told.job.task is :fetch
  }

  // ## Lost sets

  // A scan that could leave a job can report its set lost instead. That ends the job, but the set
  // keeps a move's target, and nothing else about it changes.
  claim if command is :act(stamp, :report_lost(scan)) {
    succeeds == (before.is_own_job(stamp.by, scan) and scan.slot == before.stay(scan.tag)?.slot)
      and (fails
        or (before.stay(scan.tag) is some(was)
          and @stay(scan.tag)
            == Stay { ..was, job: none, is_lost: true, lost_target: was.target() }))
  }

  // No worker is sent for a lost set.
  claim if succeeds and result is :go(told) { not before.is_lost(told.tag) }

  // A lost set's slot goes to no other until the set is found elsewhere.
  claim every tag, was in before.warehouse.stays {
    if was.is_lost and not (was.lost_target is some(to) and is_find_of(command, tag, to)) {
      @stay(tag)?.slot == was.slot and @warehouse.holders.get(was.slot) == tag
    }
  }

  // A lost set may be in any slot that it held, so it gives none up, and no other set gets one.
  claim every slot, tag in before.warehouse.holders {
    if @is_lost(tag) { @warehouse.holders.get(slot) == tag }
  }

  // Any scanner can find a lost set, in a slot that it holds and no other. It then has just that.
  claim if command is :act(stamp, :report_found(tag, slot)) {
    succeeds == (before.is_lost(tag) and before.warehouse.holders.get(slot) == tag)
      and (fails
        or (not @is_lost(tag)
          and @is_put_down(tag, slot, stamp.at)
          and @stay(tag)?.target() is none))
  }

  // Only LOST makes a set lost, and only FOUND ends that.
  claim every tag, stay in @warehouse.stays {
    if stay.is_lost != before.is_lost(tag) {
      command is :act(_, action) and match action {
        :report_lost(scan) => scan.tag == tag
        :report_found(named, _) => named == tag
        else => false
      }
    }
  }

  // ## Put-backs

  // The owner of a set that has been fetched can put it back, unless there's no slot for it.
  claim if fails and command is :act(_, :put_back(customer, tag)) {
    if before.owner(tag) == customer
        and before.stay(tag) is none
        and before.old_slot(tag) is some(old_slot) {
      not before.may_go_back(tag, old_slot)
        and every slot: Slot { not before.warehouse.is_free_for(tag, slot) }
    }
  }

  // A set whose reserved slot is open is never turned away, if it has ever been fetched.
  claim if command is :act(_, :put_back(customer, tag)) and before.owner(tag) == customer {
    if before.swap_of(tag) is some(:reserved(slot)) and not before.is_closed(slot) {
      succeeds or before.old_slot(tag) is none
    }
  }

  // A set that's put back is in the slot that the counter is told. That's the one that it was last
  // fetched from if it may have that, and otherwise the one that a check-in would get.
  claim if succeeds and command is :act(stamp, :put_back(customer, tag)) {
    before.owner(tag) == customer
      and before.stay(tag) is none
      and result is :put_in(slot)
      and @is_put_down(tag, slot, stamp.at)
      and before.old_slot(tag) is some(old_slot)
      and if before.may_go_back(tag, old_slot) {
        slot == old_slot
      } else {
        before.warehouse.is_lowest_free_for(tag, slot)
      }
  }

  // A put-back never disturbs a set that's in the racks, or another customer's swap.
  claim if command is :act(_, :put_back(customer, _)) {
    (every tag, was in before.warehouse.stays { @stay(tag) == was })
      and every tag, was in before.warehouse.swaps {
        before.owner(tag) == customer or @swap_of(tag) == was
      }
  }

  // ## Swaps

  // A customer can swap a stored set for a new one or for one of theirs that's away, unless either
  // is in a swap already. The first is then checked out, and the second is expected.
  claim if command is :act(_, :swap(customer, outgoing, incoming)) {
    succeeds
        == (before.owner(outgoing) == customer
          and before.stay(outgoing) is not none
          and (before.owner(incoming) is none or before.owner(incoming) == customer)
          and before.stay(incoming) is none
          and before.swap_of(incoming) is none
          and every _, swap in before.warehouse.swaps { swap != :expected(outgoing) })
      and (fails
        or (@is_wanted(outgoing)
          and @swap_of(incoming) == :expected(outgoing)
          and @owner(incoming) == customer))
  }

  // Only SWAP starts a swap.
  claim every tag, _ in @warehouse.swaps {
    if before.swap_of(tag) is none { command is :act(_, :swap(_, _, named)) and named == tag }
  }

  // The owner of an incoming set can always release it.
  claim if command is :act(_, :release(customer, tag)) {
    succeeds == (before.owner(tag) == customer and before.swap_of(tag) is not none)
  }

  // A swap ends just when its incoming set is checked in, put back or released, its outgoing one's
  // check-out is canceled, or its owner puts back a set that was last fetched from its reserved
  // slot. Until then it changes only in the step that fetches the outgoing set, which reserves the
  // slot that that was in.
  claim every tag, was in before.warehouse.swaps {
    if succeeds and command is :act(_, action) and before.ends_swap(action, tag, was) {
      @swap_of(tag) is none
    } else if was is :expected(outgoing) and @stay(outgoing) is none {
      before.stay(outgoing) is some(fetched) and @swap_of(tag) == :reserved(fetched.slot)
    } else {
      @swap_of(tag) == was
    }
  }

  // No other set is put in a reserved slot or is sent there, unless a put-back has released it.
  claim every tag, was in before.warehouse.swaps {
    is_released = command is :act(_, :put_back(customer, _))
      and before.owner(tag) == customer
      and @swap_of(tag) is none
    if was is :reserved(slot) and not is_released {
      every other, stay in @warehouse.stays {
        other == tag or (stay.slot != slot and stay.target() != slot)
      }
    }
  }

  // A customer whose reserved slot is open is never turned away.
  claim if command is :act(_, :check_in(customer, tag)) and before.owner(tag) == customer {
    if before.swap_of(tag) is some(:reserved(slot)) and not before.is_closed(slot) { succeeds }
  }

  match command {
    :act(stamp, action) => @act(stamp, action)
    :configure(settings) => {
      @warehouse.set_layout(settings.layout)
      @settle_time = settings.settle_time
      :done
    }
  }
}

spec fn Hotel.owner(self, tag: Tag) -> Customer? { @records.get(tag)?.owner }
spec fn Hotel.event_count(self, tag: Tag) -> Int { @records.get(tag)?.history.size else 0 }
spec fn Hotel.stay(self, tag: Tag) -> Stay? { @warehouse.stays.get(tag) }
spec fn Hotel.job(self, tag: Tag) -> Job? { @stay(tag)?.job }
spec fn Hotel.swap_of(self, tag: Tag) -> Swap? { @warehouse.swaps.get(tag) }
spec fn Hotel.is_wanted(self, tag: Tag) -> Bool { @stay(tag)?.turn is not none }
spec fn Hotel.is_lost(self, tag: Tag) -> Bool { @stay(tag) is some(stay) and stay.is_lost }
spec fn Hotel.is_closed(self, slot: Slot) -> Bool { @warehouse.closed.has(slot) }
spec fn Hotel.old_slot(self, tag: Tag) -> Slot? { @records.get(tag)?.last_fetched_from() }

// Whether the slot is free, or is open and reserved for this set or another of its owner's.
spec fn Hotel.may_go_back(self, tag: Tag, slot: Slot) -> Bool {
  @warehouse.is_free(slot)
    or (not @is_closed(slot) and any other, swap in @warehouse.swaps {
      swap == :reserved(slot) and @owner(other) == @owner(tag)
    })
}

// Whether the scanned set has a job, which is this scanner's and has the number that it gave.
spec fn Hotel.is_own_job(self, scanner: Device, scan: Scan) -> Bool {
  @job(scan.tag) is some(job) and job.scanner == scanner and job.number == scan.job_number
}

// Whether the set is in this slot with no job, and its settling time began at `at`.
spec fn Hotel.is_put_down(self, tag: Tag, slot: Slot, at: Moment) -> Bool {
  @stay(tag) is some(stay) and stay.slot == slot and stay.job is none and stay.put_down_at == at
}

spec fn Hotel.has_work(self, stamp: Stamp) -> Bool {
  planner.has_work(@warehouse, stamp.by, stamp.at, @settle_time)
}

spec fn is_scan_of(command: Command, tag: Tag, slot: Slot) -> Bool {
  command is :act(_, :finish(scan)) and scan.tag == tag and scan.slot == slot
}

spec fn is_find_of(command: Command, tag: Tag, slot: Slot) -> Bool {
  command is :act(_, :report_found(named, scanned)) and named == tag and scanned == slot
}

spec fn subject(action: Action, answer: Answer) -> Tag? {
  match action {
    :check_in(_, tag) | :check_out(_, tag) | :cancel(_, tag) | :take_over(tag) => tag
    :finish(scan) | :leave(scan) | :report_lost(scan) => scan.tag
    :report_found(tag, _) | :release(_, tag) | :put_back(_, tag) => tag
    :swap(_, outgoing, _) => outgoing
    :next_job => if answer is :go(told) { told.tag } else { none }
    :set_closed(_, _) => none
  }
}

// Returns the incoming set that an action may change along with its subject.
spec fn Hotel.incoming_of(self, action: Action) -> Tag? {
  match action {
    :swap(_, _, incoming) => incoming
    :cancel(_, tag) => @warehouse.incoming_for.get(tag)
    :finish(scan) => @warehouse.incoming_for.get(scan.tag)
    :put_back(customer, tag) => {
      holder = try @warehouse.holders.get(try @old_slot(tag))
      is_released = holder != tag and @stay(holder) is none and @owner(holder) == customer
      if is_released { holder } else { none }
    }
    else => none
  }
}

spec fn Hotel.ends_swap(self, action: Action, incoming: Tag, swap: Swap) -> Bool {
  match action {
    :check_in(_, tag) | :release(_, tag) => tag == incoming
    :cancel(_, tag) => swap == :expected(tag)
    :put_back(customer, tag) => tag == incoming
      or (@owner(incoming) == customer and swap is :reserved(slot) and @old_slot(tag) == slot)
    else => false
  }
}

// Whether no set but these has changed, and each that has gained its event and lost none.
spec fn Hotel.records_action(self, before: Hotel, stamp: Stamp, tag: Tag, incoming: Tag?) -> Bool {
  @keeps_records(before)
    and @changes_only(before, tag, incoming)
    and @records_change(before, stamp, tag)
    and if incoming is some(other) {
      before.stay(other) is none and @stay(other) is none and @records_change(before, stamp, other)
    }
}

spec fn Hotel.keeps_records(self, before: Hotel) -> Bool {
  every tag, was in before.records {
    @records.get(tag) is some(now)
      and now.owner == was.owner
      and was.history.is_prefix_of(now.history)
  }
}

spec fn Hotel.changes_only(self, before: Hotel, tag: Tag, incoming: Tag?) -> Bool {
  every other: Tag {
    other == tag
      or other == incoming
      or (identical(@records.get(other), before.records.get(other))
        and identical(@stay(other), before.stay(other))
        and @swap_of(other) == before.swap_of(other))
  }
}

// Whether the set's history has one more event if the set has changed, and no more if it hasn't.
// That event has to say what happened, where, when and at whose request.
spec fn Hotel.records_change(self, before: Hotel, stamp: Stamp, tag: Tag) -> Bool {
  has_same_stay = @stay(tag) == before.stay(tag)
  if has_same_stay and @swap_of(tag) == before.swap_of(tag) {
    return @event_count(tag) == before.event_count(tag)
  }

  @event_count(tag) == before.event_count(tag) + 1
    and @records.get(tag)?.history.last() is some(event)
    and (if has_same_stay {
      before.describes_swap(event, before.swap_of(tag), @swap_of(tag))
    } else {
      describes(event, before.stay(tag), @stay(tag))
    })
    and event.by == stamp.by
    and event.at == stamp.at
}

// Whether the event is a true account of how a set changed, whichever command changed it.
spec fn describes(event: Event, before: Stay?, after: Stay?) -> Bool {
  was = before else return event.kind == :checked_in and event.slot == after?.slot
  now = after else return event.kind == :fetched and event.slot == was.slot
  event.slot == now.slot and match event.kind {
    :checked_in | :fetched | :expected | :reserved | :released => false
    :checked_out => was.turn is none and now.turn is not none
    :canceled => was.turn is not none and now.turn is none
    :fetch_started => was.job is none and now.job?.task is some(:fetch)
    :move_started => was.job is none and now.job?.task is some(:move(_))
    :moved => now.slot != was.slot and not was.is_lost
    :left => was.job is not none and now.job is none and now.slot == was.slot and not now.is_lost
    :taken_over =>
      was.job is some(first) and now.job is some(second) and first.scanner != second.scanner
    :lost => not was.is_lost and now.is_lost
    :found => was.is_lost and not now.is_lost
  }
}

// The same for a change to an incoming set's swap.
spec fn Hotel.describes_swap(self, event: Event, before: Swap?, after: Swap?) -> Bool {
  was = before
    else return event.kind == :expected and after is some(begun) and @is_at(begun, event.slot)
  now = after else return event.kind == :released and @is_at(was, event.slot)
  event.kind == :reserved and was is :expected(_) and now == :reserved(event.slot)
}

spec fn Hotel.is_at(self, swap: Swap, slot: Slot) -> Bool {
  match swap {
    :expected(outgoing) => @stay(outgoing)?.slot == slot
    :reserved(reserved) => reserved == slot
  }
}
