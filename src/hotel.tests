import ./model { Model }
import ./protocol
import ./queries

type SetNumber = Int where 0 <= it <= 7
type RackNumber = Int where 1 <= it <= 3
type PositionNumber = Int where 1 <= it <= 2
type Scanner = red | blue | green
type Owner = ann | bob

// `done` and `leave` scan the last job that the scanner was given, even if it has ended since.
type Step =
  | check_in(Owner, SetNumber)
  | check_out(Owner, SetNumber)
  | cancel(Owner, SetNumber)
  | next(Scanner)
  | done(Scanner)
  | leave(Scanner)
  | take_over(Scanner, SetNumber)
  | misscan(Scanner, is_done: Bool, SetNumber, RackNumber, PositionNumber)

// The real hotel and the model, side by side.
type Pair { real: Hotel, plain: Model, last_jobs: Map<Text, Text> = Map() }

fn new_pair() -> Pair {
  layout = Layout { racks: 3, levels: 1, positions: 2 }
  Pair { real: Hotel.new(Settings { layout, settle_time: 0s }), plain: model.new() }
}

fn respond(edit state: Hotel, device: Str, request: Str) -> Text {
  stamp = Stamp { by: names.parse_device(device) else panic("a bad name"), at: Moment.epoch() }
  match protocol.parse(request) {
    :action(action) => {
      state.precheck(:act(stamp, action))
      protocol.format_answer(state.execute(:act(stamp, action)))
    }
    :query(query) => protocol.format_report(queries.look_up(state, query))
  }
}

fn Pair.send(edit self, device: Str, request: Str) {
  reply = respond(edit @real, device, request) catch reason { protocol.format_refusal(reason) }
  expect reply == @plain.respond(device, request)
  if model.scan_for(reply, true) is not none { @last_jobs[device] = reply }
}

fn Pair.scan(self, scanner: Scanner, is_done: Bool) -> Text? {
  model.scan_for(try @last_jobs.get(scanner.name), is_done)
}

fn Pair.take_step(edit self, step: Step) {
  match step {
    :check_in(owner, set) => @send("desk", "CHECKIN {owner.name} T{set}")
    :check_out(owner, set) => @send("desk", "CHECKOUT {owner.name} T{set}")
    :cancel(owner, set) => @send("desk", "CANCEL {owner.name} T{set}")
    :next(scanner) => @send(scanner.name, "NEXT")
    :done(scanner) => @send(scanner.name, @scan(scanner, true) else "NEXT")
    :leave(scanner) => @send(scanner.name, @scan(scanner, false) else "NEXT")
    :take_over(scanner, set) => @send(scanner.name, "TAKE T{set}")
    :misscan(scanner, is_done, set, rack, position) => {
      right = @scan(scanner, is_done) else return
      job = right.words().list()[..2].join(" ")
      @send(scanner.name, "{job} T{set} R0{rack}-L1-P0{position}")
    }
  }
}

test "the hotel agrees with a plain model" (steps: List<Step>) {
  var pair = new_pair()
  for (device, request) in model.spring() { pair.send(device, request) }

  for step in steps {
    pair.take_step(step)
    for set in 0..=7 { pair.send("desk", "SHOW T{set}") }

    // Each stored set's history ends at its slot.
    for tag, stay in pair.real.warehouse.stays {
      expect pair.real.records[tag].history.last()?.slot == stay.slot
    }
  }

  expect bytes.try_decode<Hotel>(bytes.encode(pair.real)) == pair.real
}

test "no line makes the hotel panic" (line: Text) {
  var pair = new_pair()
  verb = each("", "CHECKIN ann ", "DONE 1 T1 ", "HISTORY T1 ", "SLOT ", "SETS ", "TAKE ")
  _ = respond(edit pair.real, "desk", verb + line) catch _ {}
}
