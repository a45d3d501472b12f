// What a generated test does to the hotel and to the model.
import ./model { Ending, Setup }

type SetNumber = Int where 0 <= it <= 7
type SlotNumber = Int where 0 <= it <= 15
type Hours = Int where -11 <= it <= 11  // A clock can be set back.
pub type Scanner = red | blue | green
type Owner = ann | bob

// `done`, `leave` and `lose` scan the last job that the scanner was given, even if it has ended
// since. `find` scans the set and the slot of the last job that `loser` was given, and
// `find_moved` scans that job's target instead, if it has one.
pub type Step =
  | check_in(Owner, SetNumber)
  | put_back(Owner, SetNumber)
  | check_out(Owner, SetNumber)
  | cancel(Owner, SetNumber)
  | swap(Owner, outgoing: SetNumber, incoming: SetNumber)
  | release(Owner, SetNumber)
  | next(Scanner)
  | done(Scanner)
  | leave(Scanner)
  | lose(Scanner)
  | find(Scanner, loser: Scanner)
  | find_moved(Scanner, loser: Scanner)
  | take_over(Scanner, SetNumber)
  | misscan(Scanner, Ending, SetNumber, SlotNumber)
  | find_at(Scanner, SetNumber, SlotNumber)
  | close(SlotNumber)
  | open(SlotNumber)
  | move_clock(Hours)
  | restart(Setup)

// The reply that described each scanner's last job.
pub type Jobs { replies: Map<Text, Text> = Map() }

pub fn no_jobs() -> Jobs { Jobs {} }

pub fn Jobs.note(edit self, device: Str, reply: Str) {
  if model.scan_for(reply, :done) is not none { @replies[device] = reply }
}

fn Jobs.scan(self, scanner: Scanner, ending: Ending) -> Text? {
  model.scan_for(try @replies.get(scanner.name), ending)
}

// Returns the device and the request, if the step sends one.
pub fn Jobs.request_for(self, step: Step) -> (Text, Text)? {
  match step {
    :check_in(owner, set) => ("desk", "CHECKIN {owner.name} T{set}")
    :put_back(owner, set) => ("desk", "PUTBACK {owner.name} T{set}")
    :check_out(owner, set) => ("desk", "CHECKOUT {owner.name} T{set}")
    :cancel(owner, set) => ("desk", "CANCEL {owner.name} T{set}")
    :swap(owner, outgoing, incoming) => ("desk", "SWAP {owner.name} T{outgoing} T{incoming}")
    :release(owner, set) => ("desk", "RELEASE {owner.name} T{set}")
    :next(scanner) => (scanner.name, "NEXT")
    :done(scanner) => (scanner.name, @scan(scanner, :done) else "NEXT")
    :leave(scanner) => (scanner.name, @scan(scanner, :leave) else "NEXT")
    :lose(scanner) => (scanner.name, @scan(scanner, :lost) else "NEXT")
    :find(scanner, loser) | :find_moved(scanner, loser) => {
      report = try @scan(loser, if step is :find(_, _) { :lost } else { :done })
      (scanner.name, "FOUND {report.words().list()[2..].join(" ")}")
    }
    :take_over(scanner, set) => (scanner.name, "TAKE T{set}")
    :misscan(scanner, ending, set, slot) => {
      right = try @scan(scanner, ending)
      job = right.words().list()[..2].join(" ")
      (scanner.name, "{job} T{set} {model.all_labels[slot]}")
    }
    :find_at(scanner, set, slot) => (scanner.name, "FOUND T{set} {model.all_labels[slot]}")
    :close(slot) => ("red", "CLOSE {model.all_labels[slot]}")
    :open(slot) => ("desk", "OPEN {model.all_labels[slot]}")
    :move_clock(_) | :restart(_) => none
  }
}
