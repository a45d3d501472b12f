// All that's saved, and the commands that change it. Nothing here waits or reads the clock, since a
// restart runs the logged commands again.
must only panic explicitly

part actions, snapshot
part claims/history, claims/slots, claims/closed_slots, claims/jobs

import bytes { Bytes }
import server/state_machine
import ./names { Customer, Device, Tag }
import ./planner { Plan }
import ./refusal { Refusal }
import ./slots { Layout, Slot }
import ./warehouse { Job, Scan, Stay, Swap, Warehouse }

// What's kept about a set, even while it's on its owner's car. The events are boxed, since all the
// histories are about as long, and their lists double in the same season.
pub data Record { owner: Customer, history: List<Box<Event>> = [] }

// A list grows when its set is taken in, which can be refused, and not when one is handed back.
fn Record.add(edit self, take event: Event) {
  events_to_come = match event.kind {
    :checked_in => 5   // two for a move, and then the check-out and two for the fetch
    :checked_out => 2  // in case more moves have used that room up
    :expected => 1     // the outgoing set's fetch reserves the slot
    else => 0
  }

  @history.push(Box.of(event))
  @history.reserve(events_to_come)
}

fn Record.last_fetched_from(self) -> Slot? {
  claim (result is none) == every event in @history { event.kind != :fetched }
  claim every at, event in @history {
    if event.kind == :fetched
        and every later in at + 1..@history.size { @history[later].kind != :fetched } {
      result == event.slot
    }
  }

  @history.last_where(event => event.kind is :fetched)?.slot
}

// `slot` is where the set was once this had happened, or for :fetched, where it was taken from. For
// a set that's lost, it's where the set should be. For a swap's incoming set, it's the slot that's
// reserved, or until then the outgoing set's.
pub data Event { at: Moment, by: Device, kind: EventKind, slot: Slot }

pub type EventKind =
  | checked_in
  | checked_out
  | canceled
  | fetch_started
  | fetched
  | move_started
  | moved
  | left
  | taken_over
  | lost
  | found
  | expected
  | reserved
  | released

// `settle_time` is how long compaction leaves a set alone after it's put down.
pub data Settings { layout: Layout, settle_time: Duration }

pub type Hotel {
  pub readonly warehouse: Warehouse,
  pub readonly records: Map<Tag, Record> = Map(),
  settle_time: Duration,
}
  claim every tag, _ in @warehouse.stays { @records.has(tag) }
  claim every tag, _ in @warehouse.swaps { @records.has(tag) }

pub fn Hotel.new(settings: Settings) -> Hotel {
  Hotel { warehouse: Warehouse.new(settings.layout), settle_time: settings.settle_time }
}

pub fn Hotel.settings(self) -> Settings {
  Settings { layout: @warehouse.layout, settle_time: @settle_time }
}

pub type Action =
  | check_in(customer: Customer, tag: Tag)
  | check_out(customer: Customer, tag: Tag)
  | cancel(customer: Customer, tag: Tag)
  | next_job
  | finish(Scan)
  | leave(Scan)
  | take_over(Tag)
  | report_lost(Scan)
  | report_found(Tag, Slot)
  | set_closed(Slot, is_closed: Bool)
  | swap(customer: Customer, outgoing: Tag, incoming: Tag)
  | release(customer: Customer, incoming: Tag)
  | put_back(customer: Customer, tag: Tag)

// Who asked for an action, and when.
pub data Stamp { by: Device, at: Moment }

pub type Command = act(Stamp, Action) | configure(Settings)
pub Command is Bytes

// What a scanner is told: go to `slot` for the set with this tag.
pub data Instruction { job: Job, tag: Tag, owner: Customer, slot: Slot }

pub type Answer = put_in(Slot) | checked_out(Stay) | go(Instruction) | done

// Scanners keep asking while there's no work. What's refused here isn't logged.
pub fn Hotel.precheck(self, command: Command) fails Refusal {
  // `execute` refuses this too, so its claims on what's accepted hold for the two together.
  claim if command is :act(stamp, :next_job) and not @has_work(stamp) {
    fails Refusal.no_work
  } else {
    succeeds
  }

  if command is :act(stamp, :next_job) and @plan(stamp) is none { fail Refusal.no_work }
}

// The headings here are README.md's, and each has a file in claims/ that spells its claims out.
pub fn Hotel.execute(edit self, command: Command) -> Answer fails Refusal {
  spec before = old self

  // ## History and look-ups

  // The engine undoes nothing when a command is refused.
  claim if fails { identical(self, before) }

  // A set never changes owner, and its history is only added to.
  claim @keeps_records(before)

  claim if succeeds { @records_subject(before, command, result) }
  claim @records_incoming(before, command, succeeds)

  // ## Slots

  claim @enters_only_by_check_in_or_put_back(before, command)
  claim accepts_check_in(before, command, succeeds)
  claim if succeeds { @checks_in_at_lowest_slot(before, command, result) }
  claim @moves_or_leaves_only_by_scan(before, command)
  claim @changes_settings_safely(before, command, succeeds)

  // ## Closed slots

  claim @closes_or_opens_one_slot(before, command, succeeds)
  claim if succeeds { @gives_no_closed_slot(result) }
  claim @starts_no_move_to_closed_slot(before)

  // ## Check-outs and jobs

  claim @accepts_check_out(before, command, succeeds)
  claim if succeeds { @tells_counter_the_place(command, result) }
  claim @checks_out_only_for_owner(before, command)
  claim @keeps_check_outs(before, command)
  claim @accepts_cancel(before, command, succeeds)
  claim if succeeds { @keeps_line_in_order(before, command, result) }
  claim if succeeds { @sends_scanner_to_the_set(command, result) }
  claim @gives_no_job_unasked(before, command)
  claim @restarts_settling_only_by_scan(before, command)
  claim @keeps_count_of_jobs(before)
  claim @gives_new_job_numbers(before)
  claim @finishes_by_right_scan(before, command, succeeds)
  claim @leaves_job_by_right_scan(before, command, succeeds)
  claim accepts_take_over(before, command, succeeds)
  claim if succeeds { takes_over_same_task(before, command, result) }
  claim @keeps_jobs_with_scanners(before, command)

  // A scanner that asks for a job is refused only if there's no work for it.
  claim if command is :act(stamp, :next_job) {
    if before.has_work(stamp) { succeeds and result is :go(_) } else { fails Refusal.no_work }
  }

  claim if succeeds { @gives_job_that_comes_next(before, command, result) }

  // While a set waits to be fetched, a scanner that has no job and asks for one is given a fetch.
  // The two claims above imply this. It's repeated on purpose, without `has_work` and `comes_next`,
  // so that a slip in one of those can't leave a customer waiting.
  claim if command is :act(stamp, :next_job) and before.warehouse.has_fetch_for(stamp.by) {
    succeeds and result is :go(told) and told.job.task is :fetch
  }

  // ## Lost sets

  // A scan that could leave a job can report its set lost instead. That ends the job, but the set
  // keeps a move's target, and nothing else about it changes.
  claim if command is :act(stamp, :report_lost(scan)) {
    succeeds == (before.is_own_job(stamp.by, scan) and scan.slot == before.stay(scan.tag)?.slot)
      and (fails
        or (before.stay(scan.tag) is some(was)
          and @stay(scan.tag)
            == Stay { ..was, job: none, is_lost: true, lost_target: was.target() }))
  }

  // No worker is sent for a lost set.
  claim if succeeds and result is :go(told) { not before.is_lost(told.tag) }

  // A lost set's slot goes to no other until the set is found elsewhere.
  claim every tag, was in before.warehouse.stays {
    if was.is_lost and not (was.lost_target is some(to) and is_find_of(command, tag, to)) {
      @stay(tag)?.slot == was.slot and @warehouse.holders.get(was.slot) == tag
    }
  }

  // A lost set may be in any slot that it held, so it gives none up, and no other set gets one.
  claim every slot, tag in before.warehouse.holders {
    if @is_lost(tag) { @warehouse.holders.get(slot) == tag }
  }

  // Any scanner can find a lost set, in a slot that it holds and no other. It then has just that.
  claim if command is :act(stamp, :report_found(tag, slot)) {
    succeeds == (before.is_lost(tag) and before.warehouse.holders.get(slot) == tag)
      and (fails
        or (not @is_lost(tag)
          and @is_put_down(tag, slot, stamp.at)
          and @stay(tag)?.target() is none))
  }

  // Only LOST makes a set lost, and only FOUND ends that.
  claim every tag, stay in @warehouse.stays {
    if stay.is_lost != before.is_lost(tag) {
      command is :act(_, action) and match action {
        :report_lost(scan) => scan.tag == tag
        :report_found(named, _) => named == tag
        else => false
      }
    }
  }

  // ## Put-backs

  // The owner of a set that has been fetched can put it back, unless there's no slot for it.
  claim if fails and command is :act(_, :put_back(customer, tag)) {
    if before.owner(tag) == customer
        and before.stay(tag) is none
        and before.old_slot(tag) is some(old_slot) {
      not before.may_go_back(tag, old_slot)
        and every slot: Slot { not before.warehouse.is_free_for(tag, slot) }
    }
  }

  // A set whose reserved slot is open is never turned away, if it has ever been fetched.
  claim if command is :act(_, :put_back(customer, tag)) and before.owner(tag) == customer {
    if before.swap_of(tag) is some(:reserved(slot)) and not before.is_closed(slot) {
      succeeds or before.old_slot(tag) is none
    }
  }

  // A set that's put back is in the slot that the counter is told. That's the one that it was last
  // fetched from if it may have that, and otherwise the one that a check-in would get.
  claim if succeeds and command is :act(stamp, :put_back(customer, tag)) {
    before.owner(tag) == customer
      and before.stay(tag) is none
      and result is :put_in(slot)
      and @is_put_down(tag, slot, stamp.at)
      and before.old_slot(tag) is some(old_slot)
      and if before.may_go_back(tag, old_slot) {
        slot == old_slot
      } else {
        before.warehouse.is_lowest_free_for(tag, slot)
      }
  }

  // A put-back never disturbs a set that's in the racks, or another customer's swap.
  claim if command is :act(_, :put_back(customer, _)) {
    (every tag, was in before.warehouse.stays { @stay(tag) == was })
      and every tag, was in before.warehouse.swaps {
        before.owner(tag) == customer or @swap_of(tag) == was
      }
  }

  // ## Swaps

  // A customer can swap a stored set for a new one or for one of theirs that's away, unless either
  // is in a swap already. The first is then checked out, and the second is expected.
  claim if command is :act(_, :swap(customer, outgoing, incoming)) {
    succeeds
        == (before.owner(outgoing) == customer
          and before.stay(outgoing) is not none
          and (before.owner(incoming) is none or before.owner(incoming) == customer)
          and before.stay(incoming) is none
          and before.swap_of(incoming) is none
          and every _, swap in before.warehouse.swaps { swap != :expected(outgoing) })
      and (fails
        or (@is_wanted(outgoing)
          and @swap_of(incoming) == :expected(outgoing)
          and @owner(incoming) == customer))
  }

  // Only SWAP starts a swap.
  claim every tag, _ in @warehouse.swaps {
    if before.swap_of(tag) is none { command is :act(_, :swap(_, _, named)) and named == tag }
  }

  // The owner of an incoming set can always release it.
  claim if command is :act(_, :release(customer, tag)) {
    succeeds == (before.owner(tag) == customer and before.swap_of(tag) is not none)
  }

  // A swap ends just when its incoming set is checked in, put back or released, its outgoing one's
  // check-out is canceled, or its owner puts back a set that was last fetched from its reserved
  // slot. Until then it changes only in the step that fetches the outgoing set, which reserves the
  // slot that that was in.
  claim every tag, was in before.warehouse.swaps {
    if succeeds and command is :act(_, action) and before.ends_swap(action, tag, was) {
      @swap_of(tag) is none
    } else if was is :expected(outgoing) and @stay(outgoing) is none {
      before.stay(outgoing) is some(fetched) and @swap_of(tag) == :reserved(fetched.slot)
    } else {
      @swap_of(tag) == was
    }
  }

  // No other set is put in a reserved slot or is sent there, unless a put-back has released it.
  claim every tag, was in before.warehouse.swaps {
    is_released = command is :act(_, :put_back(customer, _))
      and before.owner(tag) == customer
      and @swap_of(tag) is none
    if was is :reserved(slot) and not is_released {
      every other, stay in @warehouse.stays {
        other == tag or (stay.slot != slot and stay.target() != slot)
      }
    }
  }

  // A customer whose reserved slot is open is never turned away.
  claim if command is :act(_, :check_in(customer, tag)) and before.owner(tag) == customer {
    if before.swap_of(tag) is some(:reserved(slot)) and not before.is_closed(slot) { succeeds }
  }

  match command {
    :act(stamp, action) => @act(stamp, action)
    :configure(settings) => {
      @warehouse.set_layout(settings.layout)
      @settle_time = settings.settle_time
      :done
    }
  }
}

spec fn Hotel.owner(self, tag: Tag) -> Customer? { @records.get(tag)?.owner }
spec fn Hotel.event_count(self, tag: Tag) -> Int { @records.get(tag)?.history.size else 0 }
spec fn Hotel.stay(self, tag: Tag) -> Stay? { @warehouse.stays.get(tag) }
spec fn Hotel.job(self, tag: Tag) -> Job? { @stay(tag)?.job }
spec fn Hotel.swap_of(self, tag: Tag) -> Swap? { @warehouse.swaps.get(tag) }
spec fn Hotel.is_wanted(self, tag: Tag) -> Bool { @stay(tag)?.turn is not none }
spec fn Hotel.is_lost(self, tag: Tag) -> Bool { @stay(tag) is some(stay) and stay.is_lost }
spec fn Hotel.is_closed(self, slot: Slot) -> Bool { @warehouse.closed.has(slot) }
spec fn Hotel.old_slot(self, tag: Tag) -> Slot? { @records.get(tag)?.last_fetched_from() }

// Whether the slot is free, or is open and reserved for this set or another of its owner's.
spec fn Hotel.may_go_back(self, tag: Tag, slot: Slot) -> Bool {
  @warehouse.is_free(slot)
    or (not @is_closed(slot) and any other, swap in @warehouse.swaps {
      swap == :reserved(slot) and @owner(other) == @owner(tag)
    })
}

// Whether the scanned set has a job, which is this scanner's and has the number that it gave.
spec fn Hotel.is_own_job(self, scanner: Device, scan: Scan) -> Bool {
  @job(scan.tag) is some(job) and job.scanner == scanner and job.number == scan.job_number
}

// Whether the set is in this slot with no job, and its settling time began at `at`.
spec fn Hotel.is_put_down(self, tag: Tag, slot: Slot, at: Moment) -> Bool {
  @stay(tag) is some(stay) and stay.slot == slot and stay.job is none and stay.put_down_at == at
}

spec fn is_find_of(command: Command, tag: Tag, slot: Slot) -> Bool {
  command is :act(_, :report_found(named, scanned)) and named == tag and scanned == slot
}

spec fn subject(action: Action, answer: Answer) -> Tag? {
  match action {
    :check_in(_, tag) | :check_out(_, tag) | :cancel(_, tag) | :take_over(tag) => tag
    :finish(scan) | :leave(scan) | :report_lost(scan) => scan.tag
    :report_found(tag, _) | :release(_, tag) | :put_back(_, tag) => tag
    :swap(_, outgoing, _) => outgoing
    :next_job => if answer is :go(told) { told.tag } else { none }
    :set_closed(_, _) => none
  }
}

spec fn Hotel.ends_swap(self, action: Action, incoming: Tag, swap: Swap) -> Bool {
  match action {
    :check_in(_, tag) | :release(_, tag) => tag == incoming
    :cancel(_, tag) => swap == :expected(tag)
    :put_back(customer, tag) => tag == incoming
      or (@owner(incoming) == customer and swap is :reserved(slot) and @old_slot(tag) == slot)
    else => false
  }
}
