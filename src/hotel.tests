import ./model { Model, Setup }
import ./protocol
import ./queries

type SetNumber = Int where 0 <= it <= 7
type SlotNumber = Int where 0 <= it <= 15
type Minutes = Int where -11 <= it <= 11  // A clock can be set back.
type Scanner = red | blue | green
type Owner = ann | bob

// `done` and `leave` scan the last job that the scanner was given, even if it has ended since.
type Step =
  | check_in(Owner, SetNumber)
  | check_out(Owner, SetNumber)
  | cancel(Owner, SetNumber)
  | next(Scanner)
  | done(Scanner)
  | leave(Scanner)
  | take_over(Scanner, SetNumber)
  | misscan(Scanner, is_done: Bool, SetNumber, SlotNumber)
  | move_clock(Minutes)
  | restart(Setup)

// The real hotel and the model, side by side.
type Pair { real: Hotel, plain: Model, last_jobs: Map<Text, Text> = Map() }

fn settings_for(setup: Setup) -> Settings {
  layout = Layout { racks: setup.racks, levels: setup.levels, positions: setup.positions }
  Settings { layout, settle_time: 1m * setup.settle_minutes }
}

fn new_pair() -> Pair {
  Pair { real: Hotel.new(settings_for(Setup {})), plain: model.new() }
}

fn respond(edit state: Hotel, device: Str, request: Str, now: Moment) -> Text {
  stamp = Stamp { by: names.parse_device(device) else panic("a bad name"), at: now }
  match protocol.parse(request) {
    :action(action) => {
      state.precheck(:act(stamp, action))
      protocol.format_answer(state.execute(:act(stamp, action)))
    }
    :query(query) => protocol.format_report(queries.look_up(state, query))
  }
}

fn Pair.send(edit self, device: Str, request: Str) {
  reply = respond(edit @real, device, request, @plain.now) catch reason {
    protocol.format_refusal(reason)
  }

  expect reply == @plain.respond(device, request)
  if model.scan_for(reply, true) is not none { @last_jobs[device] = reply }
}

fn Pair.scan(self, scanner: Scanner, is_done: Bool) -> Text? {
  model.scan_for(try @last_jobs.get(scanner.name), is_done)
}

fn Pair.take_step(edit self, step: Step) {
  match step {
    :check_in(owner, set) => @send("desk", "CHECKIN {owner.name} T{set}")
    :check_out(owner, set) => @send("desk", "CHECKOUT {owner.name} T{set}")
    :cancel(owner, set) => @send("desk", "CANCEL {owner.name} T{set}")
    :next(scanner) => @send(scanner.name, "NEXT")
    :done(scanner) => @send(scanner.name, @scan(scanner, true) else "NEXT")
    :leave(scanner) => @send(scanner.name, @scan(scanner, false) else "NEXT")
    :take_over(scanner, set) => @send(scanner.name, "TAKE T{set}")
    :misscan(scanner, is_done, set, slot) => {
      right = @scan(scanner, is_done) else return
      job = right.words().list()[..2].join(" ")
      @send(scanner.name, "{job} T{set} {model.all_labels[slot]}")
    }
    :move_clock(minutes) => @plain.now += 1m * minutes
    :restart(setup) => {
      answer: Answer? = @real.execute(:configure(settings_for(setup))) catch _ { none }
      expect (answer == :done) == @plain.restart(setup)
    }
  }
}

fn pair_in_spring(setup: Setup) -> Pair {
  var pair = new_pair()
  for (device, request) in model.spring() { pair.send(device, request) }
  pair.take_step(:restart(setup))
  pair
}

test "the hotel agrees with a plain model" (setup: Setup, steps: List<Step>) {
  var pair = pair_in_spring(setup)

  for step in steps {
    pair.take_step(step)
    for request in model.look_ups() { pair.send("desk", request) }

    // Each stored set's history ends at its slot.
    for tag, stay in pair.real.warehouse.stays {
      expect pair.real.records[tag].history.last()?.slot == stay.slot
    }
  }

  expect bytes.try_decode<Hotel>(bytes.encode(pair.real)) == pair.real
}

test "whatever came before, the work runs out, with every check-out fetched and the racks compact" (
  setup: Setup,
  steps: List<Step>,
) {
  var pair = pair_in_spring(setup)
  for step in steps { pair.take_step(step) }

  // Each of the eight sets may have to come down three racks, and then be fetched.
  for _ in 0..8 * 4 {
    pair.plain.now += 24h
    for scanner in Scanner.all {
      pair.take_step(:next(scanner))
      pair.take_step(:done(scanner))
    }
  }

  racks = pair.real.warehouse
  expect racks.stays.all((_, stay) => stay.turn is none and stay.job is none)
  racks_needed = racks.stays.size.ceil_div(racks.layout.levels * racks.layout.positions)
  expect racks.stays.all((_, stay) => stay.slot.rack <= racks_needed)
}

test "no line makes the hotel panic" (line: Text) {
  var pair = new_pair()
  verb = each("", "CHECKIN ann ", "DONE 1 T1 ", "HISTORY T1 ", "SLOT ", "SETS ", "TAKE ")
  _ = respond(edit pair.real, "desk", verb + line, pair.plain.now) catch _ {}
}
