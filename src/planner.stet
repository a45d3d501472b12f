// Chooses what a scanner does next.
must only panic explicitly

import ./names { Device, Tag }
import ./slots { Slot }
import ./warehouse { Stay, Task, Warehouse }

pub type Plan = resume(Tag) | start(Tag, Task)

// A scanner has one job at a time, so one that asks again, as after a lost reply, gets the same
// job. Otherwise waiting customers come before compaction.
pub fn plan(racks: Warehouse, scanner: Device, now: Moment, settle_time: Duration) -> Plan? {
  claim if result is some(:start(tag, task)) { racks.can_start(tag, task) }
  claim if result is some(:resume(tag)) { racks.stays.get(tag)?.job?.scanner == scanner }
  claim if racks.has_fetch_for(scanner) { result is some(:start(_, :fetch)) }

  if racks.set_handled_by(scanner) is some(tag) { return :resume(tag) }
  if longest_waiting(racks) is some(tag) { return :start(tag, :fetch) }

  tag = try highest_movable(racks, now, settle_time)
  to = try racks.lowest_free_slot()
  if to.rack < racks.stays[tag].slot.rack { :start(tag, :move(to)) } else { none }
}

// Returns the set that's first in line, of those that no worker has yet.
fn longest_waiting(racks: Warehouse) -> Tag? {
  var first: Tag? = none, first_turn = 0
  for tag, stay in racks.stays {
    turn = stay.turn else continue
    if stay.job is none and (first is none or turn < first_turn) {
      first = tag
      first_turn = turn
    }
  }

  first
}

fn highest_movable(racks: Warehouse, now: Moment, settle_time: Duration) -> Tag? {
  claim if result is some(tag) { racks.stays.get(tag) is some(stay) and stay.job is none }

  var highest: Tag? = none, highest_slot: Slot? = none
  for tag, stay in racks.stays {
    if highest_slot is some(slot) and stay.slot < slot { continue }
    if stay.job is none and has_settled(stay, now, settle_time) {
      highest = tag
      highest_slot = stay.slot
    }
  }

  highest
}

// A set that was just checked in may still be on its way to its slot. A time that's far in the
// future came from a wrong clock, and mustn't keep the set where it is.
fn has_settled(stay: Stay, now: Moment, settle_time: Duration) -> Bool {
  now - stay.put_down_at >= settle_time or stay.put_down_at - now >= settle_time
}
