// Chooses what a scanner does next.
must only panic explicitly

import ./names { Device, Tag }
import ./slots { Slot }
import ./warehouse { Stay, Task, Warehouse }

pub type Plan = resume(Tag) | start(Tag, Task)

// Whether the scanner has a job to go on with, or some set could be fetched or moved.
pub spec fn has_work(
  racks: Warehouse,
  scanner: Device,
  now: Moment,
  settle_time: Duration,
) -> Bool {
  any _, stay in racks.stays {
    stay.job?.scanner == scanner
      or stay.is_waiting()
      or (is_movable(stay, now, settle_time)
        and any to: Slot { racks.is_free(to) and to.rack < stay.slot.rack })
  }
}

// Whether this is the job to start: a fetch of the waiting set that's first in line, or if none
// waits, a move of the highest set that may be moved to the lowest free slot.
pub spec fn comes_next(
  racks: Warehouse,
  tag: Tag,
  task: Task,
  now: Moment,
  settle_time: Duration,
) -> Bool {
  stay = racks.stays.get(tag) else return false
  match task {
    :fetch => stay.is_waiting()
      and every _, other in racks.stays { not (other.is_waiting() and other.is_ahead_of(stay)) }
    :move(to) => is_movable(stay, now, settle_time)
      and (every _, other in racks.stays {
        not other.is_waiting()
          and (other.slot <= stay.slot or not is_movable(other, now, settle_time))
      })
      and racks.is_lowest_free(to)
  }
}

// No worker has the set, it isn't lost, and it wasn't put down within the settling time of now.
spec fn is_movable(stay: Stay, now: Moment, settle_time: Duration) -> Bool {
  stay.job is none and not stay.is_lost and (now - stay.put_down_at).abs() >= settle_time
}

// A scanner has one job at a time, so one that asks again, as after a lost reply, gets the same
// job. Otherwise waiting customers come before compaction.
pub fn plan(racks: Warehouse, scanner: Device, now: Moment, settle_time: Duration) -> Plan? {
  claim (result is not none) == has_work(racks, scanner, now, settle_time)
  claim if result is some(:start(tag, task)) {
    racks.can_start(tag, task) and racks.is_idle(scanner)
  }

  claim if result is some(:start(tag, task)) { comes_next(racks, tag, task, now, settle_time) }
  claim if result is some(:resume(tag)) { racks.stays.get(tag)?.job?.scanner == scanner }
  claim if racks.has_fetch_for(scanner) { result is some(:start(_, :fetch)) }

  if racks.tag_handled_by(scanner) is some(tag) { return :resume(tag) }
  if longest_waiting(racks) is some(tag) { return :start(tag, :fetch) }

  tag = try highest_movable(racks, now, settle_time)
  to = try racks.lowest_free_slot()
  if to.rack < racks.stays[tag].slot.rack { :start(tag, :move(to)) } else { none }
}

// Returns the set that's first in line, of those that a worker may be sent for.
fn longest_waiting(racks: Warehouse) -> Tag? {
  claim if result is some(tag) { racks.stays.get(tag) is some(stay) and stay.is_waiting() }
  claim every _, stay in racks.stays {
    if stay.is_waiting() {
      result is some(tag) and not stay.is_ahead_of(racks.stays[tag])
    }
  }

  var first: Tag? = none, first_turn = 0
  for tag, stay in racks.stays {
    invariant if first is some(best) {
      racks.stays.get(best) is some(kept) and kept.is_waiting() and kept.turn == first_turn
    }

    turn = stay.turn else continue
    if stay.is_available() and (first is none or turn < first_turn) {
      first = tag
      first_turn = turn
    }
  }

  first
}

fn highest_movable(racks: Warehouse, now: Moment, settle_time: Duration) -> Tag? {
  claim if result is some(tag) {
    racks.stays.get(tag) is some(stay) and is_movable(stay, now, settle_time)
  }

  claim every _, stay in racks.stays {
    if is_movable(stay, now, settle_time) {
      result is some(tag) and stay.slot <= racks.stays[tag].slot
    }
  }

  var highest: Tag? = none, highest_slot: Slot? = none
  for tag, stay in racks.stays {
    invariant if highest is some(best) {
      racks.stays.get(best) is some(kept)
        and highest_slot == kept.slot
        and is_movable(kept, now, settle_time)
    } else {
      highest_slot is none
    }

    invariant every seen, other in racks.stays {
      if not _rest.has(seen) and is_movable(other, now, settle_time) {
        highest_slot is some(slot) and other.slot <= slot
      }
    }

    if highest_slot is some(slot) and stay.slot < slot { continue }
    if stay.is_available() and has_settled(stay, now, settle_time) {
      highest = tag
      highest_slot = stay.slot
    }
  }

  highest
}

// A set that was just checked in may still be on its way to its slot. A time that's far in the
// future came from a wrong clock, and mustn't keep the set where it is.
fn has_settled(stay: Stay, now: Moment, settle_time: Duration) -> Bool {
  now - stay.put_down_at >= settle_time or stay.put_down_at - now >= settle_time
}
