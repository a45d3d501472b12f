// These tests run the real main on a simulated network, disk and clock.
import concurrency_check
import runtime
import sim
import tasks
import time
import server/scenarios {
  checkpoint, close, count_writes_containing, listen_at, move_clock, send_sigterm, set_disk_fault,
  start, start_build, wait,
}
import ./model { Model, Setup }
import ./steps { Jobs, Step }
import ./scenes/helpers {
  Stop, connect_all, counters, empty_the_lower_racks, fetch, hello, reconnect_all, restart,
  scanners, send, settings, stop, with_five_sets, with_machine, with_server,
}

with scenarios

// ## Changing the racks

test "the server doesn't start with a size that's out of range, and says what the range is" {
  with_machine(() => {
    (flags, message) = each(
      (settings(racks: 100), "--racks must be 1 to 99"),
      (settings(racks: 300), "--racks must be 1 to 99"),
      (settings(levels: 10), "--levels must be 1 to 9"),
      (settings(positions: 100), "--positions must be 1 to 99"),
    )

    since = checkpoint()
    start(flags)
    expect since.exit_codes() == [2]
    expect since.log_lines().any(line => line.ends_with(message))
  })
}

test "racks can be added, and the sets keep their labels" {
  with_server(() => {
    for i in 0..6 { _ = send("desk", "CHECKIN ann T{i}") }
    restart(:sigterm, settings(levels: 2))

    expect send("desk", "LAYOUT") == "OK 3 2 2"
    expect send("desk", "SHOW T2") == "OK T2 ann stored R02-L1-P01"
    expect send("desk", "CHECKIN ann T6") == "OK R01-L2-P01"
  })
}

test "only empty racks can be taken away" {
  with_server(() => {
    for i in 0..3 { _ = send("desk", "CHECKIN ann T{i}") }
    send_sigterm()
    since = checkpoint()
    start(settings(racks: 1))
    expect since.exit_codes() == [2]

    start(settings(racks: 2))
    reconnect_all()
    expect send("desk", "CHECKIN ann T3") == "OK R02-L1-P02"
    expect send("desk", "CHECKIN ann T4") == "ERR full"
  })
}

test "however a start fails, another build can then start on the data" {
  with_server(() => {
    for i in 0..3 { _ = send("desk", "CHECKIN ann T{i}") }
    send_sigterm()
    listen_at("another program", 7000)
    (flags, exit_code) = each(
      (settings(racks: 1), 2),
      (settings(racks: 0), 2),
      (settings(port: 7000), 1),
      (settings(racks: 4, port: 7000), 1),
    )

    since = checkpoint()
    start_build(each(0, 1), flags)
    start_build(2, settings())
    expect since.exit_codes() == [exit_code]

    reconnect_all()
    expect send("desk", "SHOW T2") == "OK T2 ann stored R02-L1-P01"
    expect send("desk", "LAYOUT") == "OK 3 1 2"
  })
}

// ## Against the model

// The model's clock doesn't count the time that requests take, so events' times are left out.
fn without_times(reply: Str) -> Text {
  lines = reply.lines().map(line => {
    (first, rest) = line.cut(' ')
    if time.parse(first) is none { line } else { rest else "" }
  })

  lines.join("\n")
}

// The model's clock moves by whole hours, so the settling time is half an hour short, to keep the
// time that requests take from making a difference.
fn flags_for(setup: Setup) -> List<Text> {
  settings(setup.racks, setup.levels, setup.positions)
    + ["--settle={max(60 * setup.settle_hours - 30, 0)}m"]
}

// What the server should hold, and the jobs that it has given out.
type Mirror { plain: Model = model.new(), jobs: Jobs = steps.no_jobs() }

fn Mirror.send(edit self, device: Str, request: Str) {
  reply = send(device, request)
  expect without_times(reply) == without_times(@plain.respond(device, request))
  @jobs.note(device, reply)
}

fn Mirror.restart(edit self, setup: Setup) {
  stop(Stop.all[Sim.below(Stop.all.size)])
  since = checkpoint()
  start(flags_for(setup))
  if @plain.restart(setup) {
    expect since.exit_codes() == []
  } else {
    expect since.exit_codes() == [2]
    start(flags_for(@plain.setup))
  }

  reconnect_all()
}

type Steps = List<Step> where it.size <= 24

test "the server agrees with the model, through crashes and changes of layout" (
  starts_with_swaps: Bool,
  plan: Steps,
) {
  with_server(() => {
    restart(:sigterm, flags_for(Setup {}))
    var mirror = Mirror {}
    for (device, request) in model.spring() { mirror.send(device, request) }
    if starts_with_swaps {
      for (device, request) in model.swaps() { mirror.send(device, request) }
    }

    for step in plan {
      match step {
        :move_clock(hours) => {
          move_clock(1h * hours)
          mirror.plain.now += 1h * hours
        }
        :restart(setup) => mirror.restart(setup)
        else => if mirror.jobs.request_for(step) is some((device, request)) {
          mirror.send(device, request)
        }
      }
    }

    mirror.restart(mirror.plain.setup)
    for request in model.look_ups() { mirror.send("desk", request) }
  })
}

// ## Many clients, and failures

type Call = concurrency_check.Call<(Text, Text), Text>

const pace = concurrency_check.Timing { gaps: [0s, 1ms, 100ms] }

// A device, and the name of the connection that it's using.
type Client { device: Text, connection: Text }

// After a crash, `send` opens a new connection, which the server closes for not beginning with
// HELLO. This then signs in as a real client would, and again if the server crashes again.
fn Client.send_signed_in(self, request: Str) -> Text {
  for _ in 0..20 {
    reply = send(@connection, request)
    if reply != "ERR denied" { return reply }
    close(@connection)
    if send(@connection, hello(@device)) == "" { return "" }
  }

  "ERR denied"
}

// The result is none if the reply doesn't say what happened.
fn Client.recorded(edit self, request: Str) -> Call {
  sent: (Text, Text) = (@device, request)
  call = concurrency_check.call_or_unknown(sent, pace, _ => {
    // A fault may cancel this call, but a scene can't go on once one of its waits is canceled.
    reply = tasks.uncanceled(forever, () => @send_signed_in(request))
    if reply is "" | "ERR unsure" { none } else { reply }
  })

  // A fault may also end the call in the middle of a write, which leaves its connection unusable.
  if call.result is none { @connection += " again" }
  call
}

fn work_at_counter(device: Str, requests: [Str]) -> List<Call> {
  var client = Client { device, connection: device }
  requests.map(request => client.recorded(request))
}

fn work_in_racks(device: Str) -> List<Call> {
  var client = Client { device, connection: device }, calls = List<Call>()
  for round in 0..3 {
    request = if device == "blue" and round == 1 { "TAKE T5" } else { "NEXT" }
    call = client.recorded(request)
    calls.push(call)
    job = call.result else break
    scan = model.scan_for(job, if Sim.below(4) > 0 { :done } else { :leave }) else continue
    calls.push(client.recorded(scan))
  }

  calls
}

// Each counter sends its own requests, and a scanner does the jobs that it's given.
fn work_shift(device: Str, desk: [Str], till: [Str]) -> List<Call> {
  match device {
    "desk" => work_at_counter(device, desk)
    "till" => work_at_counter(device, till)
    else => work_in_racks(device)
  }
}

fn usual_work(device: Str) -> List<Call> {
  work_shift(
    device,
    desk: ["CHECKOUT ann T5", "CHECKIN bob T6", "CANCEL ann T5", "SHOW T4"],
    till: ["CHECKIN cy T6", "CHECKOUT ann T4", "CHECKIN ann T0", "CHECKOUT ann T5"],
  )
}

// The counters close the slots that moves are about to get, while the scanners lose and find sets.
// T5 is looked for at the first move's target, and then in its old slot.
fn troubled_work(device: Str) -> List<Call> {
  requests: List<Text> = match device {
    "desk" => ["CLOSE R01-L1-P01", "CHECKOUT ann T5", "OPEN R01-L1-P02", "CANCEL ann T5"]
    "till" => ["CLOSE R01-L1-P02", "CHECKIN bob T6", "CHECKOUT ann T4", "CLOSED"]
    "red" => ["NEXT", "FOUND T4 R03-L1-P01", "NEXT"]
    else => ["NEXT", "FOUND T5 R01-L1-P01", "FOUND T5 R03-L1-P02", "NEXT"]
  }

  var client = Client { device, connection: device }, calls = List<Call>()
  for request in requests {
    call = client.recorded(request)
    calls.push(call)
    reply = call.result else continue
    scan = model.scan_for(reply, if Sim.below(4) > 0 { :lost } else { :done }) else continue
    calls.push(client.recorded(scan))
  }

  calls
}

// The counters compete for T6 as an incoming set, and end swaps in each way while their outgoing
// sets are being moved and fetched.
fn swapping_work(device: Str) -> List<Call> {
  work_shift(
    device,
    desk: ["SWAP ann T5 T6", "SWAP ann T3 T0", "CHECKIN ann T6", "CANCEL ann T3"],
    till: ["SWAP ann T4 T6", "CHECKIN ann T1", "SWAPS", "RELEASE ann T6"],
  )
}

// This follows `model.swaps`. T5's put-back releases T0, unless T0 is put back first, and T4's
// releases T6 if it has been fetched. Moves and a check-in compete for T0's and T1's old slots.
fn no_show_work(device: Str) -> List<Call> {
  work_shift(
    device,
    desk: ["PUTBACK ann T5", "CHECKIN ann T2", "PUTBACK ann T1", "PUTBACK ann T4"],
    till: ["PUTBACK ann T0", "PUTBACK ann T5", "SWAPS", "RELEASE ann T6"],
  )
}

// Has every device work at once in half-empty racks, and expects some serial order of their
// requests to explain every reply, where each set is afterward, the histories of the four that
// they compete for, and which slots are closed. The requests in `earlier` are sent before that.
fn expect_serial_order(
  faults: [sim.FaultKind],
  work: concurrent fn(Str) -> List<Call>,
  earlier: [(Text, Text)] = [],
) {
  with_machine(() => {
    start(settings() + ["--settle=0s"])
    connect_all()
    var first = model.new()
    for (device, request) in model.spring() + earlier {
      expect send(device, request) == first.respond(device, request)
    }

    var calls = simulate(only: faults, () => tasks.map_index(4, i => {
      work(if i < 2 { counters[i] } else { scanners[i - 2] })
    }))

    // A call with no answer fits any order, so only a fault may cause one.
    if faults.is_empty() { expect calls.all(made => made.all(is_answered)) }

    var auditor = Client { device: "desk", connection: "auditor" }
    afterward = List.filled_by(7, i => auditor.recorded("SHOW T{i}"))
      + [0, 4, 5, 6].map(i => auditor.recorded("HISTORY T{i}"))
      + [auditor.recorded("CLOSED")]
    expect afterward.all(is_answered)
    calls.push(afterward)

    violation = concurrency_check.find_violation(first, concurrency_check.merge(calls), fits)
    expect violation is none
  })
}

fn is_answered(call: Call) -> Bool { call.result is some(reply) and reply != "ERR down" }

fn fits(edit plain: Model, call: Call) -> Bool {
  if call.result == "ERR down" { return true }  // It promises that nothing was done.
  (device, request) = call.request
  expected = without_times(plain.respond(device, request))
  call.result is some(reply) and without_times(reply) == expected
}

test "check-ins, check-outs and moves at the same time match some serial order" {
  expect_serial_order([], usual_work)
}

test "check-ins, check-outs and moves match a serial order through crashes and power or disk faults" {
  set_time_limit(120s)
  expect_serial_order(sim.FaultKind.all, usual_work)
}

test "closing slots and losing sets at the same time match some serial order" {
  expect_serial_order([], troubled_work)
}

test "closing slots and losing sets match a serial order through crashes and power or disk faults" {
  set_time_limit(120s)
  expect_serial_order(sim.FaultKind.all, troubled_work)
}

test "swaps that start and end at the same time match some serial order" {
  expect_serial_order([], swapping_work)
}

test "swaps are never half made or half ended when the server crashes, or the power or disk fails" {
  set_time_limit(120s)
  expect_serial_order(sim.FaultKind.all, swapping_work)
}

test "put-backs that compete with moves, check-ins and releases match some serial order" {
  expect_serial_order([], no_show_work, earlier: model.swaps())
}

test "a put-back and its release stay together when the server crashes, or the power or disk fails" {
  set_time_limit(120s)
  expect_serial_order(sim.FaultKind.all, no_show_work, earlier: model.swaps())
}

test "on a full disk, changes are refused and sets can still be found" {
  with_server(() => {
    _ = send("desk", "CHECKIN ann T1")
    set_disk_fault(:full)
    expect send("desk", "CHECKIN bob T2") == "ERR down"
    expect send("till", "SHOW T2") == "ERR missing"
    expect send("till", "SHOW T1") == "OK T1 ann stored R01-L1-P01"

    set_disk_fault(:ok)
    wait(1m)
    expect send("desk", "CHECKIN bob T2") == "OK R01-L1-P02"
  })
}

test "when memory is short, only check-ins, put-backs and new swaps are refused" {
  with_server(() => {
    empty_the_lower_racks()
    wait(10m)
    runtime.simulate_memory_shortage(true)
    expect send("desk", "CHECKIN bob T6") == "ERR down"
    expect send("desk", "CHECKIN ann T0") == "ERR down"
    expect send("desk", "PUTBACK ann T0") == "ERR down"
    expect send("desk", "SWAP ann T3 T6") == "ERR down"
    expect send("desk", "SHOW T6") == "ERR missing"

    expect send("red", "NEXT") == "OK move 4 T5 ann R03-L1-P02 R01-L1-P01"
    expect send("blue", "TAKE T5") == "OK move 5 T5 ann R03-L1-P02 R01-L1-P01"
    expect send("blue", "LEAVE 5 T5 R03-L1-P02") == "OK"
    expect send("desk", "CHECKOUT ann T3") == "OK wanted R02-L1-P02"
    expect send("desk", "CANCEL ann T3") == "OK"
    expect send("desk", "CHECKOUT ann T4") == "OK wanted R03-L1-P01"
    expect send("red", "NEXT") == "OK fetch 6 T4 ann R03-L1-P01"
    expect send("red", "DONE 6 T4 R03-L1-P01") == "OK"
    expect send("red", "NEXT") == "OK move 7 T3 ann R02-L1-P02 R01-L1-P01"
    expect send("red", "LOST 7 T3 R02-L1-P02") == "OK"
    expect send("red", "FOUND T3 R02-L1-P02") == "OK"
    for verb in ["CLOSE", "OPEN"] { expect send("red", "{verb} R01-L1-P01") == "OK" }

    runtime.simulate_memory_shortage(false)
    expect send("desk", "CHECKIN bob T6") == "OK R01-L1-P01"
  })
}

test "when memory is short, a swap's slot is still reserved, and can be released" {
  with_five_sets(() => {
    _ = send("desk", "SWAP ann A W")
    runtime.simulate_memory_shortage(true)
    fetch(1, "A")
    expect send("desk", "CHECKIN ann W") == "ERR down"
    expect send("desk", "SHOW W") == "OK W ann reserved R01-L1-P01"
    expect send("desk", "RELEASE ann W") == "OK"
  })
}

test "a change that the disk may not have kept is answered with ERR unsure" {
  with_server(() => {
    _ = send("desk", "CHECKIN ann T1")
    set_disk_fault(:error)
    expect send("desk", "CHECKIN bob T2") == "ERR unsure"

    // Until the disk works, nobody is shown what a power failure could still undo.
    expect send("till", "SHOW T2") == "ERR down"
    expect send("till", "CHECKIN bob T3") == "ERR down"

    set_disk_fault(:ok)
    wait(1m)
    expect send("desk", "SETS bob") == "OK 1\nT2 bob stored R01-L1-P02"
    restart(:power_loss)
    expect send("desk", "SETS bob") == "OK 1\nT2 bob stored R01-L1-P02"
  })
}

test "a scanner that finds no work writes nothing to the disk" {
  with_server(() => {
    _ = send("desk", "CHECKIN ann T1")
    expect count_writes_containing("desk") > 0
    expect send("blue", "NEXT") == "ERR no_work"
    expect count_writes_containing("blue") == 0
  })
}

test "a shutdown answers a change that has begun" {
  with_server(() => {
    set_disk_fault(:slow(1s))
    (reply, _) = tasks.all(
      () => send("desk", "CHECKIN ann T1"),
      () => {
        wait(100ms)
        send_sigterm()
      },
    )
    expect reply == "OK R01-L1-P01"
  })
}
