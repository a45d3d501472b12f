// Saves the hotel as a series of small rows, so that a snapshot needs little memory.
part of hotel

const events_per_row = 100

// The header comes first, a set's events come after the set, and swaps come after all the sets.
// Closed slots come last, since a set or a reservation is only put back in a free slot, and its own
// may have been closed.
pub type Row =
  | header(settings: Settings, turns_given: Int, jobs_given: Int)
  | set(tag: Tag, owner: Customer, stay: Stay?)
  | events(tag: Tag, events: List<Event>)
  | closed(Slot)
  | swap(incoming: Tag, swap: Swap)

pub Row is Bytes

pub Hotel is state_machine.InRows {
  fn each_row(self, save: fn(take Row)) {
    save(:header(@settings(), @warehouse.turns_given, @warehouse.jobs_given))
    for tag, record in @records {
      save(:set(tag, record.owner, @warehouse.stays.get(tag)))
      for events in record.history.chunks(events_per_row) {
        save(:events(tag, events.map(event => event.value)))
      }
    }

    for incoming, swap in @warehouse.swaps { save(:swap(incoming, swap)) }
    for slot in @warehouse.closed { save(:closed(slot)) }
  }

  fn restore(edit self, row: Row) {
    match row {
      :header(settings, turns_given, jobs_given) => {
        @warehouse = Warehouse.resume(settings.layout, turns_given, jobs_given)
        @settle_time = settings.settle_time
      }
      :set(tag, owner, stay) => {
        @records[tag] = Record { owner }
        if stay is some(saved) { @warehouse.restore(tag, saved) }
      }
      :events(tag, events) => {
        edit record = @records.get(tag) else panic("a set is saved before its events")

        // Added one at a time, a history gets just the spare room that it had before the restart.
        // With any other, the hotel might no longer fit in memory.
        for event in events { record.add(event) }
      }
      :swap(incoming, swap) => {
        if not @records.has(incoming) { panic("a set is saved before its swap") }
        @warehouse.restore_swap(incoming, swap)
      }
      :closed(slot) => @warehouse.restore_closed(slot)
    }
  }

  fn restore_whole(edit self, saved: [u8]) -> Bool {
    WholeHotel { warehouse, records, settle_time } =
      bytes.try_decode<WholeHotel>(saved) else return false
    settings = Settings { layout: warehouse.layout, settle_time }
    @restore(:header(settings, warehouse.turns_given, warehouse.jobs_given))
    for tag, record in records {
      @restore(:set(tag, record.owner, warehouse.stays.get(tag)))
      @restore(:events(tag, record.history))
    }

    for incoming, swap in warehouse.swaps { @restore(:swap(incoming, swap)) }
    for slot in warehouse.closed { @restore(:closed(slot)) }
    true
  }
}

// What earlier builds saved as a snapshot.
type WholeHotel {
  warehouse: Warehouse,
  records: Map<Tag, WholeRecord> = Map(),
  settle_time: Duration,
}
  claim every tag, _ in @warehouse.stays { @records.has(tag) }
  claim every tag, _ in @warehouse.swaps { @records.has(tag) }

data WholeRecord { owner: Customer, history: List<Event> = [] }

WholeHotel is Bytes
