import random
import ./hotel { Action, Settings, Stamp }
import ./names { Device }
import ./slots { Layout }
import ./warehouse { Scan }

fn new_hotel() -> Hotel {
  Hotel.new(Settings { layout: Layout { racks: 2, levels: 1, positions: 99 }, settle_time: 0s })
}

fn act(edit state: Hotel, action: Action) {
  _ = state.execute(:act(Stamp { by: Device { text: "desk" }, at: Moment.epoch() }, action))
}

test "a fleet's sets are listed a page at a time" {
  fleet = Customer { text: "fleet" }
  var state = new_hotel()
  tags = List.filled_by(150, i => Tag { text: "T{i.zero_pad(3)}" })
  for tag in tags.reversed() { act(edit state, :check_in(fleet, tag)) }

  expect sets_of(state, fleet, none).map(set => set.tag) == tags[..100]
  expect sets_of(state, fleet, tags[99]).map(set => set.tag) == tags[100..]
}

test "a long history is listed a page at a time" {
  ann = Customer { text: "ann" }
  tag = Tag { text: "T1" }
  var state = new_hotel()
  for job_number in 1..=30 {
    act(edit state, :check_in(ann, tag))
    act(edit state, :check_out(ann, tag))
    act(edit state, :next_job)
    act(edit state, :finish(Scan { job_number, tag, slot: state.warehouse.stays[tag].slot }))
  }

  events = state.records[tag].history.map(event => event.value)
  expect events.size == 120
  expect look_up(state, :history(tag, 0)) == :events(events[..100])
  expect look_up(state, :history(tag, 100)) == :events(events[100..])
  expect look_up(state, :history(tag, each(120, 121))) == :events([])
}

test "closed slots are listed a page at a time" {
  var state = new_hotel()
  closed = List.filled_by(150, i => {
    Slot { rack: u8(1 + i / 99), level: 1, position: u8(1 + i % 99) }
  })

  for slot in closed.reversed() { act(edit state, :set_closed(slot, true)) }

  expect look_up(state, :closed(none)) == :slots(closed[..100])
  expect look_up(state, :closed(closed[99])) == :slots(closed[100..])
  expect look_up(state, :closed(closed[149])) == :slots([])
}

test "incoming sets are listed a page at a time, in whatever order their swaps began" {
  fleet = Customer { text: "fleet" }
  tags = List.filled_by(150, i => Tag { text: "W{i.zero_pad(3)}" })
  var state = new_hotel(), shuffled = copy tags, rng = random.new(1)
  rng.shuffle(edit shuffled)
  for i, incoming in each(tags, tags.reversed(), shuffled) {
    outgoing = Tag { text: "S{i}" }
    act(edit state, :check_in(fleet, outgoing))
    act(edit state, :swap(fleet, outgoing, incoming))
  }

  expect incoming_sets(state, none).map(set => set.tag) == tags[..100]
  expect incoming_sets(state, tags[9]).map(set => set.tag) == tags[10..110]
  expect incoming_sets(state, tags[99]).map(set => set.tag) == tags[100..]
  expect incoming_sets(state, tags[149]).is_empty()
}
