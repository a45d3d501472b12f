import codec
import ./model { Model, Setup }
import ./protocol
import ./queries
import ./steps { Jobs, Scanner, Step }

// The real hotel and the model, side by side.
type Pair { real: Hotel, plain: Model, jobs: Jobs = steps.no_jobs() }

fn settings_for(setup: Setup) -> Settings {
  layout = Layout { racks: setup.racks, levels: setup.levels, positions: setup.positions }
  Settings { layout, settle_time: 1h * setup.settle_hours }
}

fn new_pair() -> Pair {
  Pair { real: Hotel.new(settings_for(Setup {})), plain: model.new() }
}

fn respond(edit state: Hotel, device: Str, request: Str, now: Moment) -> Text {
  stamp = Stamp { by: names.parse_device(device) else panic("a bad name"), at: now }
  match protocol.parse(request) {
    :action(action) => {
      state.precheck(:act(stamp, action))
      protocol.format_answer(state.execute(:act(stamp, action)))
    }
    :query(query) => protocol.format_report(queries.look_up(state, query))
  }
}

fn Pair.send(edit self, device: Str, request: Str) {
  reply = respond(edit @real, device, request, @plain.now) catch reason {
    protocol.format_refusal(reason)
  }

  expect reply == @plain.respond(device, request)
  @jobs.note(device, reply)
}

// Saves the hotel as a snapshot would, and loads that in a server that has other settings.
fn reloaded(state: Hotel) -> Hotel {
  var loaded = Hotel.new(settings_for(Setup { racks: 1 }))
  state.each_row(row => {
    loaded.restore(bytes.try_decode<Row>(bytes.encode(row)) else panic("a row reads back"))
  })

  loaded
}

fn Pair.take_step(edit self, step: Step) {
  match step {
    :move_clock(hours) => @plain.now += 1h * hours
    :restart(setup) => {
      @real = reloaded(@real)
      answer: Answer? = @real.execute(:configure(settings_for(setup))) catch _ { none }
      expect (answer == :done) == @plain.restart(setup)
    }
    else => if @jobs.request_for(step) is some((device, request)) { @send(device, request) }
  }
}

// A test that calls this runs both with swaps under way and without.
fn pair_in_spring(setup: Setup) -> Pair {
  var pair = new_pair()
  for (device, request) in model.spring() { pair.send(device, request) }
  if each(false, true) {
    for (device, request) in model.swaps() { pair.send(device, request) }
  }

  pair.take_step(:restart(setup))
  pair
}

test "the hotel agrees with a plain model" (setup: Setup, plan: List<Step>) {
  var pair = pair_in_spring(setup)

  for step in plan {
    pair.take_step(step)
    for request in model.look_ups() { pair.send("desk", request) }

    // Each stored set's history ends at its slot.
    for tag, stay in pair.real.warehouse.stays {
      expect pair.real.records[tag].history.last()?.slot == stay.slot
    }
  }

  expect reloaded(pair.real) == pair.real
}

test "a history that takes several rows comes back whole, and in order" {
  var pair = pair_in_spring(Setup {})
  for _ in 0..events_per_row + 1 {
    pair.take_step(:move_clock(1))
    pair.send("desk", "CHECKOUT ann T3")
    pair.send("desk", "CANCEL ann T3")
  }

  expect pair.real.records[Tag { text: "T3" }].history.size > 2 * events_per_row
  expect reloaded(pair.real) == pair.real
}

test "a snapshot that an earlier build saved whole is still loaded" (
  setup: Setup,
  plan: List<Step>,
) {
  var pair = pair_in_spring(setup)
  for step in plan { pair.take_step(step) }
  Hotel { warehouse, settle_time, .. } = pair.real
  var records = Map<Tag, WholeRecord>()
  for tag, record in pair.real.records {
    history = record.history.map(event => event.value)
    records[tag] = WholeRecord { owner: record.owner, history }
  }

  saved = bytes.encode(WholeHotel { warehouse, records, settle_time })

  var loaded = Hotel.new(settings_for(Setup { racks: 1 }))
  expect not loaded.restore_whole(saved[..saved.size - 1])
  expect loaded.restore_whole(saved)
  expect loaded == pair.real
}

// A hotel with a set that's away, one that's being fetched and one that's being moved.
fn hotel_with_jobs() -> Hotel {
  var pair = new_pair()
  pair.take_step(:restart(Setup { positions: 1 }))
  for tag in ["A", "B", "C"] { pair.send("desk", "CHECKIN ann {tag}") }
  pair.send("desk", "CHECKOUT ann A")
  for request in ["NEXT", "DONE 1 A R01-L1-P01", "NEXT"] { pair.send("red", request) }
  pair.send("desk", "CHECKOUT ann B")
  pair.send("blue", "NEXT")
  pair.real
}

// What builds that had no closed slots or lost sets saved of that hotel, in base64.
const old_rows = """
  w+gwgv0RPrYAg60XHiKj1gEDAQID,wyTBgdjzQUGB2PNDYW5u4A==,wlzxgdjzQUGkBOQ3UDutQr+Yg8kzRHxF3QEBAcCfHQ
  CB2PNEZGVza4PJM0R8Rd0BAQHAS/EAgdjzRGRlc2uDyTNEfEXdAQEBwB3HAIHY80NyZWSDyTNEfEXdAQEBwG9OAIHY80NyZW
  Q=,wyTBgdjzQUKB2PNDYW5uhOQ3MUMrugjyg8kzRHxF3QIBAQIAg1VJdmskfIHY80RibHVlA8CdEg==,wlzxgdjzQUKjBOQ3
  UDutQr+Yg8kzRHxF3QIBAcCfHQCB2PNEZGVza4PJM0R8Rd0CAQHAS/EAgdjzRGRlc2uDyTNEfEXdAgEBwB3HAIHY80RibHVl
  ,wyTBgdjzQUOB2PNDYW5uhOQ3MUMrugjyg8kzRHxF3QMBAeAAg1VJdmskfIHY80NyZWQCwV8Yg8kzRHxF3QEBAQ==,wlzxgd
  jzQUOiBOQ3UDutQr+Yg8kzRHxF3QMBAcCfHQCB2PNEZGVza4PJM0R8Rd0DAQHAVJ0AgdjzQ3JlZA==
  """

const old_whole = """
  g/0RtpJVvABmgdjzQUGCs7muy4HY80Nhbm6kBOQ3UDutQr+Yg8kzRHxF3QEBAcCfHQCB2PNEZGVza4PJM0R8Rd0BAQHAS/EA
  gdjzRGRlc2uDyTNEfEXdAQEBwB3HAIHY80NyZWSDyTNEfEXdAQEBwG9OAIHY80NyZWSB2PNBQoKzua7LgdjzQ2FubqME5DdQ
  O61Cv5iDyTNEfEXdAgEBwJ8dAIHY80RkZXNrg8kzRHxF3QIBAcBL8QCB2PNEZGVza4PJM0R8Rd0CAQHAHccAgdjzRGJsdWWB
  2PNBQ4Kzua7LgdjzQ2FubqIE5DdQO61Cv5iDyTNEfEXdAwEBwJ8dAIHY80RkZXNrg8kzRHxF3QMBAcBUnQCB2PNDcmVkhTQR
  OpngnT62ud5mg8kzRHxF3QMBAYHY80FDg8kzRHxF3QIBAYHY80FCg8kzRHxF3QEBAYHY80FDAwKDrRceIqPWAQMBZIHY80FD
  hOQ3MUMrugjyg8kzRHxF3QMBAeAAg1VJdmskfIHY80NyZWQCwV8Yg8kzRHxF3QEBAYHY80FChOQ3MUMrugjyg8kzRHxF3QIB
  AQIAg1VJdmskfIHY80RibHVlA8CdEg==
  """

fn decoded(base64: Str) -> List<u8> {
  codec.from_base64(base64.replace("\n", "")) else panic("bad base64")
}

fn from_rows(rows: Str) -> Hotel {
  var loaded = Hotel.new(settings_for(Setup { racks: 1 }))
  for row in rows.split(',') {
    loaded.restore(bytes.try_decode<Row>(decoded(row)) else panic("an old row reads back"))
  }

  loaded
}

test "the bytes that earlier builds saved come back as the same hotel" {
  expect from_rows(old_rows) == hotel_with_jobs()

  var from_whole = Hotel.new(settings_for(Setup { racks: 1 }))
  expect from_whole.restore_whole(decoded(old_whole))
  expect from_whole == hotel_with_jobs()
}

test "a set that an earlier build fetched can be put back" {
  var loaded = from_rows(old_rows)
  expect respond(edit loaded, "red", "LEAVE 2 C R03-L1-P01", Moment.epoch()) == "OK"
  expect respond(edit loaded, "desk", "PUTBACK ann A", Moment.epoch()) == "OK R01-L1-P01"
}

// What the last build that had no swaps saved of the hotel in the test below.
const rows_before_swaps = """
  w+gwgv0RPrYAg60XHiKj1gEDAgEB,wyTBgdjzQUGB2PNDYW5uheQ3MUOveyu6CPKDyTNEfEXdAQEBAQEA4A==,wlzxgdjzQU
  GkBOQ3UDutQr+Yg8kzRHxF3QEBAcCfHQCB2PNEZGVza4PJM0R8Rd0BAQHAS/EAgdjzRGRlc2uDyTNEfEXdAQEBwB3HAIHY80
  NyZWSDyTNEfEXdAQEBwA+RAIHY80NyZWQ=,wyTBgdjzQUKB2PNDYW5uheQ3MUOveyu6CPKDyTNEfEXdAQEC4AAA4A==,wlzx
  gdjzQUKhBOQ3UDutQr+Yg8kzRHxF3QEBAsCfHQCB2PNEZGVzaw==,wSu7g8kzRHxF3QEBAg==,wSu7g8kzRHxF3QMBAQ==
  """

test "a lost set and closed slots that an earlier build saved come back as they were" {
  var pair = new_pair()
  for request in ["CHECKIN ann A", "CHECKIN ann B", "CHECKOUT ann A"] { pair.send("desk", request) }
  for request in ["NEXT", "LOST 1 A R01-L1-P01", "CLOSE R01-L1-P02", "CLOSE R03-L1-P01"] {
    pair.send("red", request)
  }

  expect from_rows(rows_before_swaps) == pair.real
}

// What the last build whose LOST gave a move's target up saved, once E was lost on its way from
// R03-L1-P01 to R01-L1-P01.
const rows_before_kept_targets = """
  w+gwgv0RPrYAg60XHiKj1gEDAgED,wyTBgdjzQUGB2PNDYW5u4A==,wlzxgdjzQUGkBOQ3UDutQr+Yg8kzRHxF3QEBAcCfHQ
  CB2PNEZGVza4PJM0R8Rd0BAQHAS/EAgdjzRGRlc2uDyTNEfEXdAQEBwB3HAIHY80NyZWSDyTNEfEXdAQEBwG9OAIHY80NyZW
  Q=,wyTBgdjzQUKB2PNDYm9iheQ3MUOveyu6CPKDyTNEfEXdAQEC4AAA4A==,wlzxgdjzQUKhBOQ3UDutQr+Yg8kzRHxF3QEB
  AsCfHQCB2PNEZGVzaw==,wyTBgdjzQUOB2PNCY3mF5DcxQ697K7oI8oPJM0R8Rd0CAQHgAADg,wlzxgdjzQUOhBOQ3UDutQr
  +Yg8kzRHxF3QIBAcCfHQCB2PNEZGVzaw==,wyTBgdjzQUSB2PNDZGVlheQ3MUOveyu6CPKDyTNEfEXdAgEC4AAA4A==,wlzx
  gdjzQUShBOQ3UDutQr+Yg8kzRHxF3QIBAsCfHQCB2PNEZGVzaw==,wyTBgdjzQUWB2PNDZXZlheQ3MUOveyu6CPKDyTNEfEX
  dAwEB4AEA4A==,wlzxgdjzQUWkBOQ3UDutQr+Yg8kzRHxF3QMBAcCfHQCB2PNEZGVza4PJM0R8Rd0DAQHAVJ0AgdjzQ3JlZI
  PJM0R8Rd0DAQHA/QcAgdjzRGJsdWWDyTNEfEXdAwEBwA+RAIHY80RibHVl
  """

test "a set that an earlier build lost in a move holds only its old slot" {
  var loaded = from_rows(rows_before_kept_targets)
  now = Moment.epoch()
  expect respond(edit loaded, "desk", "SHOW E", now) == "OK E eve stored R03-L1-P01 lost"
  expect respond(edit loaded, "desk", "SLOT R01-L1-P01", now) == "OK empty"
  expect respond(edit loaded, "red", "FOUND E R01-L1-P01", now) fails Refusal.wrong_slot
  expect respond(edit loaded, "red", "FOUND E R03-L1-P01", now) == "OK"
}

fn Pair.do_all_work(edit self) {
  // Each of the eight sets may have to come down three racks, and then be fetched.
  for _ in 0..8 * 4 {
    @plain.now += 365 * 24h
    for scanner in Scanner.all {
      @take_step(:next(scanner))
      @take_step(:done(scanner))
    }
  }

  expect respond(edit @real, "red", "NEXT", @plain.now + 365 * 24h) fails Refusal.no_work
}

test "whatever came before, the work runs out, with every check-out fetched and the racks compact" (
  setup: Setup,
  plan: List<Step>,
) {
  var pair = pair_in_spring(setup)
  for step in plan { pair.take_step(step) }

  // Closed slots, lost sets and swaps hold nothing else up, but can leave gaps while they last.
  pair.do_all_work()
  left = copy pair.real.warehouse.stays
  expect left.all((_, stay) => (stay.turn is none or stay.is_lost) and stay.job is none)
  for label in model.all_labels { pair.send("desk", "OPEN {label}") }
  is_at_target = each(false, true)
  for tag, stay in left {
    slot = if is_at_target { stay.target() else stay.slot } else { stay.slot }
    pair.send("red", "FOUND {tag.text} {slot.label()}")
  }

  pair.do_all_work()

  // Every swap has its slot by now, so its set gets in however full the racks are.
  for tag in pair.real.warehouse.swaps.keys() {
    pair.send("desk", "CHECKIN {pair.real.records[tag].owner.text} {tag.text}")
    expect pair.real.warehouse.stays.has(tag)
  }

  pair.do_all_work()

  racks = pair.real.warehouse
  expect racks.stays.all((_, stay) => stay.turn is none and stay.job is none)
  racks_needed = racks.stays.size.ceil_div(racks.layout.levels * racks.layout.positions)
  expect racks.stays.all((_, stay) => stay.slot.rack <= racks_needed)
}

test "no line makes the hotel panic" (line: Text) {
  var pair = new_pair()
  verb = each(
    "",
    "CHECKIN ann ",
    "DONE 1 T1 ",
    "HISTORY T1 ",
    "SLOT ",
    "SETS ",
    "TAKE ",
    "CLOSE ",
    "CLOSED ",
    "LOST 1 T1 ",
    "FOUND T1 ",
    "SWAP ann T1 ",
    "RELEASE ann ",
    "SWAPS ",
    "PUTBACK ann ",
  )
  _ = respond(edit pair.real, "desk", verb + line, pair.plain.now) catch _ {}
}
