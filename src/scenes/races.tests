// Devices that work at the same time, with faults and without.
import concurrency_check
import sim
import tasks
import server/scenarios { close, start }
import ../model { Model }
import ./helpers {
  connect_all, counters, hello, scanners, send, settings, with_machine, without_times,
}

with scenarios

type Call = concurrency_check.Call<(Text, Text), Text>

const pace = concurrency_check.Timing { gaps: [0s, 1ms, 100ms] }

// A device, and the name of the connection that it's using.
type Client { device: Text, connection: Text }

// After a crash, `send` opens a new connection, which the server closes for not beginning with
// HELLO. This then signs in as a real client would, and again if the server crashes again.
fn Client.send_signed_in(self, request: Str) -> Text {
  for _ in 0..20 {
    reply = send(@connection, request)
    if reply != "ERR denied" { return reply }
    close(@connection)
    if send(@connection, hello(@device)) == "" { return "" }
  }

  "ERR denied"
}

// The result is none if the reply doesn't say what happened.
fn Client.recorded(edit self, request: Str) -> Call {
  sent: (Text, Text) = (@device, request)
  call = concurrency_check.call_or_unknown(sent, pace, _ => {
    // A fault may cancel this call, but a scene can't go on once one of its waits is canceled.
    reply = tasks.uncanceled(forever, () => @send_signed_in(request))
    if reply is "" | "ERR unsure" { none } else { reply }
  })

  // A fault may also end the call in the middle of a write, which leaves its connection unusable.
  if call.result is none { @connection += " again" }
  call
}

fn work_at_counter(device: Str, requests: [Str]) -> List<Call> {
  var client = Client { device, connection: device }
  requests.map(request => client.recorded(request))
}

fn work_in_racks(device: Str) -> List<Call> {
  var client = Client { device, connection: device }, calls = List<Call>()
  for round in 0..3 {
    request = if device == "blue" and round == 1 { "TAKE T5" } else { "NEXT" }
    call = client.recorded(request)
    calls.push(call)
    job = call.result else break
    scan = model.scan_for(job, if Sim.below(4) > 0 { :done } else { :leave }) else continue
    calls.push(client.recorded(scan))
  }

  calls
}

// Each counter sends its own requests, and a scanner does the jobs that it's given.
fn work_shift(device: Str, desk: [Str], till: [Str]) -> List<Call> {
  match device {
    "desk" => work_at_counter(device, desk)
    "till" => work_at_counter(device, till)
    else => work_in_racks(device)
  }
}

fn usual_work(device: Str) -> List<Call> {
  work_shift(
    device,
    desk: ["CHECKOUT ann T5", "CHECKIN bob T6", "CANCEL ann T5", "SHOW T4"],
    till: ["CHECKIN cy T6", "CHECKOUT ann T4", "CHECKIN ann T0", "CHECKOUT ann T5"],
  )
}

// The counters close the slots that moves are about to get, while the scanners lose and find sets.
// T5 is looked for at the first move's target, and then in its old slot.
fn troubled_work(device: Str) -> List<Call> {
  requests: List<Text> = match device {
    "desk" => ["CLOSE R01-L1-P01", "CHECKOUT ann T5", "OPEN R01-L1-P02", "CANCEL ann T5"]
    "till" => ["CLOSE R01-L1-P02", "CHECKIN bob T6", "CHECKOUT ann T4", "CLOSED"]
    "red" => ["NEXT", "FOUND T4 R03-L1-P01", "NEXT"]
    else => ["NEXT", "FOUND T5 R01-L1-P01", "FOUND T5 R03-L1-P02", "NEXT"]
  }

  var client = Client { device, connection: device }, calls = List<Call>()
  for request in requests {
    call = client.recorded(request)
    calls.push(call)
    reply = call.result else continue
    scan = model.scan_for(reply, if Sim.below(4) > 0 { :lost } else { :done }) else continue
    calls.push(client.recorded(scan))
  }

  calls
}

// The counters compete for T6 as an incoming set, and end swaps in each way while their outgoing
// sets are being moved and fetched.
fn swapping_work(device: Str) -> List<Call> {
  work_shift(
    device,
    desk: ["SWAP ann T5 T6", "SWAP ann T3 T0", "CHECKIN ann T6", "CANCEL ann T3"],
    till: ["SWAP ann T4 T6", "CHECKIN ann T1", "SWAPS", "RELEASE ann T6"],
  )
}

// This follows `model.swaps`. T5's put-back releases T0, unless T0 is put back first, and T4's
// releases T6 if it has been fetched. Moves and a check-in compete for T0's and T1's old slots.
fn no_show_work(device: Str) -> List<Call> {
  work_shift(
    device,
    desk: ["PUTBACK ann T5", "CHECKIN ann T2", "PUTBACK ann T1", "PUTBACK ann T4"],
    till: ["PUTBACK ann T0", "PUTBACK ann T5", "SWAPS", "RELEASE ann T6"],
  )
}

// Has four devices work at once in half-empty racks, and expects some serial order of their
// requests to explain every reply, where each set is afterward, the histories of the four that
// they compete for, and which slots are closed. The requests in `earlier` are sent before that.
fn expect_serial_order(
  faults: [sim.FaultKind],
  work: concurrent fn(Str) -> List<Call>,
  earlier: [(Text, Text)] = [],
) {
  with_machine(() => {
    start(settings() + ["--settle=0s"])
    connect_all()
    var first = model.new()
    for (device, request) in model.spring() + earlier {
      expect send(device, request) == first.respond(device, request)
    }

    var calls = simulate(only: faults, () => tasks.map_index(4, i => {
      work(if i < 2 { counters[i] } else { scanners[i - 2] })
    }))

    // A call with no answer fits any order, so only a fault may cause one.
    if faults.is_empty() { expect calls.all(made => made.all(is_answered)) }

    var auditor = Client { device: "desk", connection: "auditor" }
    afterward = List.filled_by(7, i => auditor.recorded("SHOW T{i}"))
      + [0, 4, 5, 6].map(i => auditor.recorded("HISTORY T{i}"))
      + [auditor.recorded("CLOSED")]
    expect afterward.all(is_answered)
    calls.push(afterward)

    violation = concurrency_check.find_violation(first, concurrency_check.merge(calls), fits)
    expect violation is none
  })
}

fn is_answered(call: Call) -> Bool { call.result is some(reply) and reply != "ERR down" }

fn fits(edit plain: Model, call: Call) -> Bool {
  if call.result == "ERR down" { return true }  // It promises that nothing was done.
  (device, request) = call.request
  expected = without_times(plain.respond(device, request))
  call.result is some(reply) and without_times(reply) == expected
}

test "check-ins, check-outs and moves at the same time match some serial order" {
  expect_serial_order([], usual_work)
}

test "check-ins, check-outs and moves match a serial order through crashes and power or disk faults" {
  set_time_limit(120s)
  expect_serial_order(sim.FaultKind.all, usual_work)
}

test "closing slots and losing sets at the same time match some serial order" {
  expect_serial_order([], troubled_work)
}

test "closing slots and losing sets match a serial order through crashes and power or disk faults" {
  set_time_limit(120s)
  expect_serial_order(sim.FaultKind.all, troubled_work)
}

test "swaps that start and end at the same time match some serial order" {
  expect_serial_order([], swapping_work)
}

test "swaps are never half made or half ended when the server crashes, or the power or disk fails" {
  set_time_limit(120s)
  expect_serial_order(sim.FaultKind.all, swapping_work)
}

test "put-backs that compete with moves, check-ins and releases match some serial order" {
  expect_serial_order([], no_show_work, earlier: model.swaps())
}

test "a put-back and its release stay together when the server crashes, or the power or disk fails" {
  set_time_limit(120s)
  expect_serial_order(sim.FaultKind.all, no_show_work, earlier: model.swaps())
}
