// Runs the hotel's commands one at a time, and logs each to disk before it's answered.
import error
import server/config
import server/state_machine
import ./hotel { Answer, Command, Hotel }
import ./queries { Query, Report }
import ./refusal { Refusal }
import ./slots { Layout }

pub shared port Engine = state_machine.Machine<Hotel, Command, Query, Answer, Refusal, Report>

// Loads the hotel from `folder`, and keeps it open while `serve` runs.
pub fn run(folder: Path, layout: Layout, serve: concurrent fn() fails error.Error) {
  state_machine.run(
    Engine,
    folder,
    () => Hotel.new(layout),
    execute: (edit state, command) => state.execute(command),
    look_up: queries.look_up,
    serve: () => {
      apply_layout(layout)
      serve()
    },
    precheck: Hotel.precheck,
  )
}

// Writes only if the layout has changed, so that the server can still start on a full disk.
fn apply_layout(layout: Layout) {
  if look_up(:layout) == :layout(layout) { return }
  _ = execute(:set_layout(layout)) catch Refusal(_) {
    fail config.exit_error(2, "a slot that's in use is outside --racks, --levels or --positions")
  }
}

pub fn execute(command: Command) -> Answer { state_machine.execute(Engine, command) }

pub fn look_up(query: Query) -> Report { state_machine.look_up(Engine, query) }
