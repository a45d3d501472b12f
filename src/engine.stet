// Runs the hotel's commands one at a time, and logs each to disk before it's answered.
import error
import server/config
import server/state_machine
import ./hotel { Answer, Command, Hotel, Settings }
import ./memory
import ./protocol
import ./queries { Query }
import ./refusal { Refusal }

pub shared port Engine = state_machine.Machine<Hotel, Command, Query?, Answer, Refusal, Reading>

// The engine has one way to read the hotel. It always gives the status, which is all that this
// module needs, and the reply to a client's query if there is one.
pub data Reading { status: Status, reply: Text = "" }
pub data Status { settings: Settings, sets_known: Size, sets_stored: Size }

// A reply is worded here, one at a time, so that a connection holds only its text. When memory is
// short, the runtime stops a connection that takes more than 64 KB, as wording a full page can.
fn read_hotel(state: Hotel, query: Query?) -> Reading {
  status = Status {
    settings: state.settings(),
    sets_known: state.records.size,
    sets_stored: state.warehouse.stays.size,
  }

  asked = query else return Reading { status }
  Reading { status, reply: protocol.format_report(queries.look_up(state, asked)) }
}

// Loads the hotel from `folder`, and keeps it open while `serve` runs.
pub fn run(folder: Path, settings: Settings, serve: concurrent fn() fails error.Error) {
  state_machine.run(
    Engine,
    folder,
    () => Hotel.new(settings),
    config: state_machine.Config<Command> { may_grow: may_add_a_set },
    execute: (edit state, command) => state.execute(command),
    look_up: read_hotel,
    serve: () => {
      {
        check_that_data_fits()
        configure(settings)
        serve()
      } catch failure {
        // The engine takes no last snapshot after a failure, and another build needs one to start.
        if not state_machine.snapshot_now(Engine) { Log.line("can't save a last snapshot") }
        fail failure
      }
    },
    precheck: Hotel.precheck,
  )
}

// When memory runs short, these are refused first, so that what's left goes to handing sets back.
fn may_add_a_set(command: Command) -> Bool {
  command is :act(_, :check_in(_, _) | :put_back(_, _) | :swap(_, _, _))
}

// Nothing stops the data from being loaded past the limit, but no client could then be answered.
fn check_that_data_fits() {
  _ = read_status()  // This waits until it's loaded.
  if not memory.has_room_to_serve() {
    fail config.exit_error(1, "the data doesn't fit in the memory limit, so raise STET_MEMORY")
  }
}

// Writes only if the settings have changed, so that the server can still start on a full disk.
fn configure(settings: Settings) {
  if read_status().settings == settings { return }
  _ = state_machine.execute(Engine, :configure(settings)) catch Refusal(_) {
    fail config.exit_error(2, "a slot that's in use is outside --racks, --levels or --positions")
  }
}

pub fn execute(command: Command) -> Answer {
  if not memory.has_room_for_changes() { fail error.new(507, "memory is full") }
  if may_add_a_set(command) and not has_room_for_new_sets() {
    fail error.new(507, "the memory that's left is kept for handing sets back")
  }

  state_machine.execute(Engine, command)
}

fn has_room_for_new_sets() -> Bool {
  if memory.is_plentiful() { return true }  // Counting the sets would wait for the disk.
  Status { sets_known, sets_stored, .. } = read_status()
  memory.has_room_for_new_sets(sets_known, sets_stored)
}

// Returns the reply to send.
pub fn look_up(query: Query) -> Text { state_machine.look_up(Engine, query).reply }

fn read_status() -> Status { state_machine.look_up(Engine, none).status }
