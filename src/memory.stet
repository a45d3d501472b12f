// How much of the memory limit the data may take before each kind of work stops. New sets stop
// first, then the other changes, and look-ups never do.
//
// The runtime counts the program's code too, which is 3 to 4 MB, and stops connections from 90% on.
// So each rule has a share of the limit, and also a margin that it leaves, for small limits.
import serving

// The margins were found by trial, with code of that size: fill the memory under limits from 16M,
// look things up, and start again. Measure again if the code outgrows 4 MB, as `size tmp/main`
// shows it, or Stet's runtime changes. To do so, run `stet test --scripts` and slow/memory.sh
// several times, since a margin that's too small may only fail now and then. NOTES.md has these
// numbers too.
const margin_for_new_sets = megabytes(6.25)
const margin_for_changes = megabytes(5.5)
const margin_for_serving = megabytes(4.25)  // Raising this can keep saved data from opening.

// Handing a set back takes three more events, of up to 112 bytes each. The rest is for a move, and
// for the set's share of a map that the next check-in or swap may double. So these two have to grow
// if an Event, a Stay or a Record does.
const bytes_per_stored_set = 512
const bytes_per_known_set = 32  // A new tag may make the map of all records grow by this for each.
const most_sets_stored = 99 * 9 * 99

const megabyte = 1 << 20
const bytes_per_runtime_unit = 4_096  // `serving.lasts_past` counts in these.

fn megabytes(count: F64) -> Int {
  (count * F64(megabyte)).to_int() else panic("a margin is small")
}

// Whether the data, with this much more, would be within `percent` of the limit.
fn fits(more_bytes: Int, percent: Int) -> Bool {
  not serving.lasts_past(percent, more_bytes / bytes_per_runtime_unit)
}

fn has_left(bytes: Int) -> Bool { fits(bytes, percent: 100) }

pub fn is_half_used() -> Bool { not fits(0, percent: 50) }

// Whether there's room for new sets in any hotel, so that its sets needn't be counted.
pub fn is_plentiful() -> Bool { fits(most_sets_stored * bytes_per_stored_set, percent: 50) }

// This counts the room that it takes to hand back every set that's stored.
pub fn has_room_for_new_sets(sets_known: Size, sets_stored: Size) -> Bool {
  kept = sets_stored * bytes_per_stored_set + sets_known * bytes_per_known_set
  fits(kept, percent: 70) and has_left(kept + margin_for_new_sets)
}

// Each change adds to a history, so they all stop while there's room for look-ups and a restart.
pub fn has_room_for_changes() -> Bool {
  fits(megabyte, percent: 80) and has_left(margin_for_changes)
}

// This allows more than changes can fill, since the same data may take a little more once loaded.
pub fn has_room_to_serve() -> Bool { fits(0, percent: 90) and has_left(margin_for_serving) }
