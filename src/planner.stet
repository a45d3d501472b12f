// Chooses what a scanner does next.
import ./names { Device, Tag }
import ./warehouse { Warehouse }

pub type Plan = resume(Tag) | fetch(Tag)

// A scanner has one job at a time, so one that asks again, as after a lost reply, gets the same
// job.
pub fn plan(racks: Warehouse, scanner: Device) -> Plan? {
  if racks.set_handled_by(scanner) is some(tag) { return :resume(tag) }
  :fetch(try longest_waiting(racks))
}

// Returns the set that's first in line, of those that no worker has yet.
fn longest_waiting(racks: Warehouse) -> Tag? {
  var first: Tag? = none, first_turn = 0
  for tag, stay in racks.stays {
    turn = stay.turn else continue
    if stay.job is none and (first is none or turn < first_turn) {
      first = tag
      first_turn = turn
    }
  }

  first
}
