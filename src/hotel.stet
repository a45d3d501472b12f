// All that's saved, and the commands that change it. Nothing here waits or reads the clock, since a
// restart runs the logged commands again.
import bytes { Bytes }
import ./names { Customer, Device, Tag }
import ./refusal { Refusal }
import ./slots { Layout, Slot }
import ./warehouse { Warehouse }

// What's kept about a set, even while it's on its owner's car.
pub data Record { owner: Customer }

pub type Hotel { pub readonly warehouse: Warehouse, pub readonly records: Map<Tag, Record> = Map() }
pub Hotel is Bytes

pub fn Hotel.new(layout: Layout) -> Hotel { Hotel { warehouse: Warehouse.new(layout) } }

pub type Action = | check_in(customer: Customer, tag: Tag)

pub data Command { by: Device, at: Moment, action: Action }
pub Command is Bytes

pub type Answer = | put_in(Slot)

pub fn Hotel.execute(edit self, command: Command) -> Answer fails Refusal {
  match command.action {
    :check_in(customer, tag) => :put_in(@check_in(customer, tag))
  }
}

fn Hotel.check_in(edit self, customer: Customer, tag: Tag) -> Slot {
  if @records.get(tag) is some(record) and record.owner != customer { fail Refusal.not_yours }
  slot = @warehouse.store(tag)
  if not @records.has(tag) { @records[tag] = Record { owner: customer } }
  slot
}
