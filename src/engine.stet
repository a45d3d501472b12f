// Runs the hotel's commands one at a time, and logs each to disk before it's answered.
import error
import serving
import server/config
import server/state_machine
import ./hotel { Answer, Command, Hotel, Settings }
import ./queries { Query, Report }
import ./refusal { Refusal }

pub shared port Engine = state_machine.Machine<Hotel, Command, Query, Answer, Refusal, Report>

// Loads the hotel from `folder`, and keeps it open while `serve` runs.
pub fn run(folder: Path, settings: Settings, serve: concurrent fn() fails error.Error) {
  state_machine.run(
    Engine,
    folder,
    () => Hotel.new(settings),
    config: state_machine.Config<Command> { may_grow: may_add_a_set },
    execute: (edit state, command) => state.execute(command),
    look_up: queries.look_up,
    serve: () => {
      {
        configure(settings)
        serve()
      } catch failure {
        // The engine takes no last snapshot after a failure, and another build needs one to start.
        if not state_machine.snapshot_now(Engine) { Log.line("can't save a last snapshot") }
        fail failure
      }
    },
    precheck: Hotel.precheck,
  )
}

// When memory runs short, these are refused first, so that what's left goes to handing sets back.
fn may_add_a_set(command: Command) -> Bool {
  command is :act(_, :check_in(_, _) | :put_back(_, _) | :swap(_, _, _))
}

// Writes only if the settings have changed, so that the server can still start on a full disk.
fn configure(settings: Settings) {
  if look_up(:settings) == :settings(settings) { return }
  _ = state_machine.execute(Engine, :configure(settings)) catch Refusal(_) {
    fail config.exit_error(2, "a slot that's in use is outside --racks, --levels or --positions")
  }
}

// The engine only ever refuses check-ins, put-backs and swaps, at 70% of the memory limit. But each
// change adds to a history, so the rest stop here, while there's room for look-ups and a restart.
const max_memory_percent = 80
const spare_pages = 256  // 1 MB, since under a small limit the code takes much of the other 20%.

pub fn execute(command: Command) -> Answer {
  if serving.lasts_past(max_memory_percent, spare_pages) { fail error.new(507, "memory is full") }
  state_machine.execute(Engine, command)
}

pub fn look_up(query: Query) -> Report { state_machine.look_up(Engine, query) }
