// The rack slots, and the labels that are stuck on them.
import bytes { Bytes }

// These are bytes because every event in a history holds a slot.
pub type Rack = u8 where 1 <= it <= 99
pub type Level = u8 where 1 <= it <= 9
pub type Position = u8 where 1 <= it <= 99

// Slots are ordered by rack, then by level, and then by position.
pub data Slot { rack: Rack, level: Level, position: Position }
pub Slot is Ordered
pub Slot is Bytes

// How many racks the warehouse has, how many levels are in each, and how many slots are on a level.
pub data Layout { racks: Rack, levels: Level, positions: Position }
pub Layout is Bytes

pub fn Layout.has(self, slot: Slot) -> Bool {
  slot.rack <= @racks and slot.level <= @levels and slot.position <= @positions
}

// Rack 3, level 2, position 17 is "R03-L2-P17".
pub fn Slot.label(self) -> Text { "R{@rack.zero_pad(2)}-L{@level}-P{@position.zero_pad(2)}" }

// Accepts only what `label` writes, so no slot has two labels.
pub fn parse_label(label: [u8]) -> Slot? {
  ['R', rack_tens, rack_ones, '-', 'L', level, '-', 'P', position_tens, position_ones] =
    label else return none

  Slot {
    rack: try Rack.of(10 * (try digit(rack_tens)) + (try digit(rack_ones))),
    level: try Level.of(try digit(level)),
    position: try Position.of(10 * (try digit(position_tens)) + (try digit(position_ones))),
  }
}

fn digit(byte: u8) -> Int? {
  if byte.is_digit() { Int(byte - '0') } else { none }
}

pub proof fn labels_read_back(slot: Slot) { claim parse_label(slot.label()) == slot }

pub proof fn only_labels_are_read(label: [u8]) {
  claim if parse_label(label) is some(slot) { slot.label().bytes == label }
}
