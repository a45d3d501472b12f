// Which set is in which slot. Only this module can change that.
import bytes { Bytes }
import ./names { Tag }
import ./refusal { Refusal }
import ./slots { Layout, Slot }

// A set's time in the racks, from its check-in until it's fetched.
pub data Stay { slot: Slot }

pub type Warehouse {
  pub readonly layout: Layout,
  pub readonly stays: Map<Tag, Stay> = Map(),
  pub readonly holders: Map<Slot, Tag> = Map(),  // A slot that isn't here is free.
}

pub Warehouse is Bytes

pub fn Warehouse.new(layout: Layout) -> Warehouse { Warehouse { layout } }

pub fn Warehouse.lowest_free_slot(self) -> Slot? {
  for rack in 1..=@layout.racks {
    for level in 1..=@layout.levels {
      for position in 1..=@layout.positions {
        slot = Slot { rack, level, position }
        if not @holders.has(slot) { return slot }
      }
    }
  }

  none
}

// Gives a set the lowest free slot, and returns that.
pub fn Warehouse.store(edit self, tag: Tag) -> Slot fails Refusal {
  if @stays.has(tag) { fail Refusal.stored }
  slot = @lowest_free_slot() else fail Refusal.full
  @stays[tag] = Stay { slot }
  @holders[slot] = tag
  slot
}
