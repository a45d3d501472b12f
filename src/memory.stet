// How much of the memory limit the data may take before each kind of work stops. New sets stop
// first, then the other changes, and look-ups never do.
//
// The runtime counts the program's code too, which is 3 to 4 MB, and stops connections from 90% on.
// So each rule has a share of the limit, and also an amount that it leaves, for small limits.
import serving

const page = 4_096
const megabyte = 1 << 20

// Handing a set back takes three more events, of up to 112 bytes each. The rest is for a move, and
// for the set's share of a map that the next check-in or swap may double.
const bytes_per_stored_set = 512
const bytes_per_known_set = 32  // A new tag may make the map of all records grow by this for each.
const most_sets_stored = 99 * 9 * 99

fn fits(more_bytes: Int, percent: Int, leaving: Int) -> Bool {
  not serving.lasts_past(percent, more_bytes / page)
    and not serving.lasts_past(100, (more_bytes + leaving) / page)
}

pub fn is_half_used() -> Bool { not fits(0, 50, leaving: 0) }

// Whether there's room for new sets in any hotel, so that its sets needn't be counted.
pub fn is_plentiful() -> Bool {
  fits(most_sets_stored * bytes_per_stored_set, 50, leaving: 0)
}

// This counts the room that it takes to hand back every set that's stored.
pub fn has_room_for_new_sets(sets_known: Size, sets_stored: Size) -> Bool {
  kept = sets_stored * bytes_per_stored_set + sets_known * bytes_per_known_set
  fits(kept, 70, leaving: 25 * megabyte / 4)
}

// Each change adds to a history, so they all stop while there's room for look-ups and a restart.
pub fn has_room_for_changes() -> Bool { fits(megabyte, 80, leaving: 9 * megabyte / 2) }

// This allows more than changes can fill, since the same data may take a little more once loaded.
pub fn has_room_to_serve() -> Bool { fits(0, 90, leaving: 17 * megabyte / 4) }
