// All that's saved, and the commands that change it. Nothing here waits or reads the clock, since a
// restart runs the logged commands again.
must only panic explicitly

part actions, snapshot
part claims/history, claims/slots, claims/closed_slots, claims/jobs
part claims/lost_sets, claims/put_backs, claims/swaps, claims/terms

import bytes { Bytes }
import server/state_machine
import ./names { Customer, Device, Tag }
import ./planner { Plan }
import ./refusal { Refusal }
import ./slots { Layout, Slot }
import ./warehouse { Job, Scan, Stay, Swap, Warehouse }

// What's kept about a set, even while it's on its owner's car. The events are boxed, since all the
// histories are about as long, and their lists double in the same season.
pub data Record { owner: Customer, history: List<Box<Event>> = [] }

// A list grows when its set is taken in, which can be refused, and not when one is handed back.
fn Record.add(edit self, take event: Event) {
  events_to_come = match event.kind {
    :checked_in => 5   // two for a move, and then the check-out and two for the fetch
    :checked_out => 2  // in case more moves have used that room up
    :expected => 1     // the outgoing set's fetch reserves the slot
    else => 0
  }

  @history.push(Box.of(event))
  @history.reserve(events_to_come)
}

fn Record.last_fetched_from(self) -> Slot? {
  claim (result is none) == every event in @history { event.kind != :fetched }
  claim every at, event in @history {
    if event.kind == :fetched
        and every later in at + 1..@history.size { @history[later].kind != :fetched } {
      result == event.slot
    }
  }

  @history.last_where(event => event.kind is :fetched)?.slot
}

// `slot` is where the set was once this had happened, or for :fetched, where it was taken from. For
// a set that's lost, it's where the set should be. For a swap's incoming set, it's the slot that's
// reserved, or until then the outgoing set's.
pub data Event { at: Moment, by: Device, kind: EventKind, slot: Slot }

pub type EventKind =
  | checked_in
  | checked_out
  | canceled
  | fetch_started
  | fetched
  | move_started
  | moved
  | left
  | taken_over
  | lost
  | found
  | expected
  | reserved
  | released

// `settle_time` is how long compaction leaves a set alone after it's put down.
pub data Settings { layout: Layout, settle_time: Duration }

pub type Hotel {
  pub readonly warehouse: Warehouse,
  pub readonly records: Map<Tag, Record> = Map(),
  settle_time: Duration,
}
  claim every tag, _ in @warehouse.stays { @records.has(tag) }
  claim every tag, _ in @warehouse.swaps { @records.has(tag) }

pub fn Hotel.new(settings: Settings) -> Hotel {
  Hotel { warehouse: Warehouse.new(settings.layout), settle_time: settings.settle_time }
}

pub fn Hotel.settings(self) -> Settings {
  Settings { layout: @warehouse.layout, settle_time: @settle_time }
}

pub type Action =
  | check_in(customer: Customer, tag: Tag)
  | check_out(customer: Customer, tag: Tag)
  | cancel(customer: Customer, tag: Tag)
  | next_job
  | finish(Scan)
  | leave(Scan)
  | take_over(Tag)
  | report_lost(Scan)
  | report_found(Tag, Slot)
  | set_closed(Slot, is_closed: Bool)
  | swap(customer: Customer, outgoing: Tag, incoming: Tag)
  | release(customer: Customer, incoming: Tag)
  | put_back(customer: Customer, tag: Tag)

// Who asked for an action, and when.
pub data Stamp { by: Device, at: Moment }

pub type Command = act(Stamp, Action) | configure(Settings)
pub Command is Bytes

// What a scanner is told: go to `slot` for the set with this tag.
pub data Instruction { job: Job, tag: Tag, owner: Customer, slot: Slot }

pub type Answer = put_in(Slot) | checked_out(Stay) | go(Instruction) | done

// Scanners keep asking while there's no work. What's refused here isn't logged.
pub fn Hotel.precheck(self, command: Command) fails Refusal {
  // `execute` refuses this too, so its claims on what's accepted hold for the two together.
  claim if command is :act(stamp, :next_job) and not @has_work(stamp) {
    fails Refusal.no_work
  } else {
    succeeds
  }

  if command is :act(stamp, :next_job) and @plan(stamp) is none { fail Refusal.no_work }
}

// The headings here are README.md's, and each has a file in claims/ that spells its claims out.
// A claim's proof can use those above it, so history, which says what's left alone, comes first.
pub fn Hotel.execute(edit self, command: Command) -> Answer fails Refusal {
  spec before = old self

  // ## History and look-ups

  // The engine undoes nothing when a command is refused.
  claim if fails { identical(self, before) }

  // A set never changes owner, and its history is only added to.
  claim @keeps_records(before)

  claim if succeeds { @records_subject(before, command, result) }
  claim @records_incoming(before, command, succeeds)

  // ## Slots

  claim @enters_only_by_check_in_or_put_back(before, command)
  claim accepts_check_in(before, command, succeeds)
  claim if succeeds { @checks_in_at_lowest_slot(before, command, result) }
  claim @moves_or_leaves_only_by_scan(before, command)
  claim @changes_settings_safely(before, command, succeeds)

  // ## Closed slots

  claim @closes_or_opens_one_slot(before, command, succeeds)
  claim if succeeds { @gives_no_closed_slot(result) }
  claim @starts_no_move_to_closed_slot(before)

  // ## Check-outs and jobs

  claim @accepts_check_out(before, command, succeeds)
  claim if succeeds { @tells_counter_the_place(command, result) }
  claim @checks_out_only_for_owner(before, command)
  claim @keeps_check_outs(before, command)
  claim @accepts_cancel(before, command, succeeds)
  claim if succeeds { @keeps_line_in_order(before, command, result) }
  claim if succeeds { @sends_scanner_to_the_set(command, result) }
  claim @gives_no_job_unasked(before, command)
  claim @restarts_settling_only_by_scan(before, command)
  claim @keeps_count_of_jobs(before)
  claim @gives_new_job_numbers(before)
  claim @finishes_by_right_scan(before, command, succeeds)
  claim @leaves_job_by_right_scan(before, command, succeeds)
  claim accepts_take_over(before, command, succeeds)
  claim if succeeds { takes_over_same_task(before, command, result) }
  claim @keeps_jobs_with_scanners(before, command)

  // A scanner that asks for a job is refused only if there's no work for it.
  claim if command is :act(stamp, :next_job) {
    if before.has_work(stamp) { succeeds and result is :go(_) } else { fails Refusal.no_work }
  }

  claim if succeeds { @gives_job_that_comes_next(before, command, result) }

  // While a set waits to be fetched, a scanner that has no job and asks for one is given a fetch.
  // The two claims above imply this. It's repeated on purpose, without `has_work` and `comes_next`,
  // so that a slip in one of those can't leave a customer waiting.
  claim if command is :act(stamp, :next_job) and before.warehouse.has_fetch_for(stamp.by) {
    succeeds and result is :go(told) and told.job.task is :fetch
  }

  // ## Lost sets

  claim @loses_by_right_scan(before, command, succeeds)
  claim if succeeds { sends_nobody_for_lost_set(before, result) }
  claim @keeps_lost_sets_in_place(before, command)
  claim @frees_no_slot_of_lost_set(before)
  claim @finds_in_held_slot(before, command, succeeds)
  claim @loses_and_finds_only_by_report(before, command)

  // ## Put-backs

  claim accepts_put_back(before, command, succeeds)
  claim accepts_reserved_put_back(before, command, succeeds)
  claim if succeeds { @puts_back_in_right_slot(before, command, result) }
  claim @puts_back_without_disturbing(before, command)

  // ## Swaps

  claim @accepts_swap(before, command, succeeds)
  claim @starts_no_other_swap(before, command)
  claim accepts_release(before, command, succeeds)
  claim @keeps_swaps_until_ended(before, command, succeeds)
  claim @keeps_reserved_slots_empty(before, command)
  claim accepts_reserved_check_in(before, command, succeeds)

  match command {
    :act(stamp, action) => @act(stamp, action)
    :configure(settings) => {
      @warehouse.set_layout(settings.layout)
      @settle_time = settings.settle_time
      :done
    }
  }
}
