// Which set is in which slot. Only this module can change that.
import bytes { Bytes }
import ./names { Device, Tag }
import ./refusal { Refusal }
import ./slots { Layout, Slot }

// A set's time in the racks, from its check-in until it's fetched.
pub data Stay {
  slot: Slot,
  turn: Int? = none,  // Its place in the line of check-outs, if its owner has asked for it.
  job: Job? = none,
}

// A worker's trip to a set. A number is never used again, so a late scan can't end a newer job.
pub data Job { number: Int, scanner: Device }

// What a worker scanned to end a job: the set's tag, and the label of a slot.
pub data Scan { job_number: Int, tag: Tag, slot: Slot }

pub type Warehouse {
  pub readonly layout: Layout,
  pub readonly stays: Map<Tag, Stay> = Map(),
  pub readonly holders: Map<Slot, Tag> = Map(),  // A slot that isn't here is free.
  turns_given: Int = 0,
  jobs_given: Int = 0,
}

pub Warehouse is Bytes

pub fn Warehouse.new(layout: Layout) -> Warehouse { Warehouse { layout } }

pub fn Warehouse.set_layout(edit self, layout: Layout) fails Refusal {
  if @holders.any((slot, _) => not layout.has(slot)) { fail Refusal.stored }
  @layout = layout
}

// ## Checking in

pub fn Warehouse.lowest_free_slot(self) -> Slot? {
  for rack in 1..=@layout.racks {
    for level in 1..=@layout.levels {
      for position in 1..=@layout.positions {
        slot = Slot { rack, level, position }
        if not @holders.has(slot) { return slot }
      }
    }
  }

  none
}

// Gives a set the lowest free slot, and returns that.
pub fn Warehouse.store(edit self, tag: Tag) -> Slot fails Refusal {
  if @stays.has(tag) { fail Refusal.stored }
  slot = @lowest_free_slot() else fail Refusal.full
  @stays[tag] = Stay { slot }
  @holders[slot] = tag
  slot
}

// ## Checking out

// Puts a set at the end of the line of check-outs.
pub fn Warehouse.request(edit self, tag: Tag) fails Refusal {
  edit stay = @stays.get(tag) else fail Refusal.away
  if stay.turn is not none { fail Refusal.wanted }
  @turns_given += 1
  stay.turn = @turns_given
}

// ## Jobs

pub fn Warehouse.set_handled_by(self, scanner: Device) -> Tag? {
  for tag, stay in @stays {
    if stay.job is some(job) and job.scanner == scanner { return tag }
  }

  none
}

pub fn Warehouse.start_fetch(edit self, tag: Tag, scanner: Device) {
  require @stays.get(tag) is some(stay) and stay.turn is not none and stay.job is none

  @jobs_given += 1
  @stays[tag].job = Job { number: @jobs_given, scanner }
}

// Ends a fetch, if the scan shows the right set in the right slot.
pub fn Warehouse.finish(edit self, scanner: Device, scan: Scan) fails Refusal {
  @check_job(scanner, scan)
  slot = @stays[scan.tag].slot
  if scan.slot != slot { fail Refusal.wrong_slot }
  @stays.swap_remove(scan.tag)
  @holders.swap_remove(slot)
}

// Fails unless the scanner has the job that it names, and scanned that job's set.
fn Warehouse.check_job(self, scanner: Device, scan: Scan) {
  tag = @set_handled_by(scanner) else fail Refusal.no_job
  if @stays[tag].job?.number != scan.job_number { fail Refusal.no_job }
  if tag != scan.tag { fail Refusal.wrong_set }
}
