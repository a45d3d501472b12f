import ./hotel { Action, Command }
import ./names { Device }
import ./slots { Layout }

test "a fleet's sets are listed a page at a time" {
  fleet = Customer { text: "fleet" }
  var state = Hotel.new(Layout { racks: 2, levels: 1, positions: 99 })
  tags = List.filled_by(150, i => Tag { text: "T{i.zero_pad(3)}" })
  for tag in tags.reversed() {
    action = Action.check_in(fleet, tag)
    _ = state.execute(Command { by: Device { text: "desk" }, at: Moment.epoch(), action })
  }

  expect sets_of(state, fleet, none).map(set => set.tag) == tags[..100]
  expect sets_of(state, fleet, tags[99]).map(set => set.tag) == tags[100..]
}
