// Runs the hotel's commands one at a time, and logs each to disk before it's answered.
import error
import serving
import server/config
import server/state_machine
import ./hotel { Answer, Command, Hotel, Settings }
import ./protocol
import ./queries { Query }
import ./refusal { Refusal }

pub shared port Engine = state_machine.Machine<Hotel, Command, Question, Answer, Refusal, Finding>

// The engine answers clients' look-ups, and tells this module what it needs to know.
pub type Question = client(Query) | status
pub type Finding = reply(Text) | status(Status)
pub data Status { settings: Settings, sets_known: Size, sets_stored: Size }

// A reply is worded here, one at a time, so that a connection holds only its text. When memory is
// short, the runtime stops a connection that takes more than 64 KB, as wording a full page can.
fn find(state: Hotel, question: Question) -> Finding {
  match question {
    :client(query) => :reply(protocol.format_report(queries.look_up(state, query)))
    :status => :status(Status {
      settings: state.settings(),
      sets_known: state.records.size,
      sets_stored: state.warehouse.stays.size,
    })
  }
}

// Loads the hotel from `folder`, and keeps it open while `serve` runs.
pub fn run(folder: Path, settings: Settings, serve: concurrent fn() fails error.Error) {
  state_machine.run(
    Engine,
    folder,
    () => Hotel.new(settings),
    config: state_machine.Config<Command> { may_grow: may_add_a_set },
    execute: (edit state, command) => state.execute(command),
    look_up: find,
    serve: () => {
      {
        configure(settings)
        serve()
      } catch failure {
        // The engine takes no last snapshot after a failure, and another build needs one to start.
        if not state_machine.snapshot_now(Engine) { Log.line("can't save a last snapshot") }
        fail failure
      }
    },
    precheck: Hotel.precheck,
  )
}

// When memory runs short, these are refused first, so that what's left goes to handing sets back.
fn may_add_a_set(command: Command) -> Bool {
  command is :act(_, :check_in(_, _) | :put_back(_, _) | :swap(_, _, _))
}

// Writes only if the settings have changed, so that the server can still start on a full disk.
fn configure(settings: Settings) {
  if status().settings == settings { return }
  _ = state_machine.execute(Engine, :configure(settings)) catch Refusal(_) {
    fail config.exit_error(2, "a slot that's in use is outside --racks, --levels or --positions")
  }
}

// The engine only ever refuses check-ins, put-backs and swaps, at 70% of the memory limit. But each
// change adds to a history, so the rest stop here, while there's room for look-ups and a restart.
const max_memory_percent = 80
const spare_pages = 256  // 1 MB, since under a small limit the code takes much of the other 20%.

pub fn execute(command: Command) -> Answer {
  if serving.lasts_past(max_memory_percent, spare_pages) { fail error.new(507, "memory is full") }
  if may_add_a_set(command) and not has_room_to_hand_back() {
    fail error.new(507, "the memory that's left is kept for handing sets back")
  }

  state_machine.execute(Engine, command)
}

// Handing a set back takes three more events, of up to 112 bytes each. The rest is for a move, and
// for the set's share of a map that the next check-in or swap may double.
const bytes_per_stored_set = 512
const bytes_per_known_set = 32  // A new tag may make the map of all records grow by this for each.

// Whether memory would be under the engine's 70% even after every stored set had been handed back.
fn has_room_to_hand_back() -> Bool {
  // Counting the sets waits for the disk, so it's skipped while even the largest racks would fit.
  if not serving.lasts_past(50, 99 * 9 * 99 * bytes_per_stored_set / 4_096) { return true }

  Status { sets_known, sets_stored, .. } = status()
  room = sets_stored * bytes_per_stored_set + sets_known * bytes_per_known_set
  config.has_memory_for_growth(room)
}

// Returns the reply to send.
pub fn look_up(query: Query) -> Text {
  :reply(reply) = state_machine.look_up(Engine, :client(query)) else panic("`find` gives one")
  reply
}

fn status() -> Status {
  :status(found) = state_machine.look_up(Engine, :status) else panic("`find` gives one")
  found
}
