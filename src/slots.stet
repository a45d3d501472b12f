// The rack slots, and the labels that are stuck on them.
import bytes { Bytes }

pub type Rack = Int where 1 <= it <= 99
pub type Level = Int where 1 <= it <= 9
pub type Position = Int where 1 <= it <= 99

// Slots are ordered by rack, then by level, and then by position.
pub data Slot { rack: Rack, level: Level, position: Position }
pub Slot is Ordered
pub Slot is Bytes

// How many racks the warehouse has, how many levels are in each, and how many slots are on a level.
pub data Layout { racks: Rack, levels: Level, positions: Position }
pub Layout is Bytes

pub fn Layout.has(self, slot: Slot) -> Bool {
  slot.rack <= @racks and slot.level <= @levels and slot.position <= @positions
}

pub fn Slot.label(self) -> Text { "R{@rack.zero_pad(2)}-L{@level}-P{@position.zero_pad(2)}" }

expect Slot { rack: 3, level: 2, position: 17 }.label() == "R03-L2-P17"
