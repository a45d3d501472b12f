// What the scenes in this folder share. A scene runs the real main on a simulated network, disk and
// clock.
import time
import server/scenarios { close, kill, power_loss, send_sigterm, start, write_bytes }
import ../main
import ../model

// ## Devices

pub const counters: [Str] = ["desk", "till"]
pub const scanners: [Str] = ["red", "blue", "green"]

pub fn token(device: Str) -> Text { "{device}-0123456789abcdef" }

pub fn token_list(devices: [Str]) -> Text { devices.map(name => "{name}:{token(name)}").join(",") }

pub fn hello(device: Str) -> Text {
  role = if counters.has(device) { "counter" } else { "scanner" }
  "HELLO {role} {token(device)}"
}

pub fn sign_in(device: Str) -> Text { send(device, hello(device)) }

pub fn connect_all() {
  for device in counters { expect sign_in(device) == "OK {device}" }
  for device in scanners { expect sign_in(device) == "OK {device}" }
}

pub fn reconnect_all() {
  for device in counters { close(device) }
  for device in scanners { close(device) }
  connect_all()
}

// ## Requests

// Sends a request on the named connection, which stays open. Returns the reply, which is empty if
// there wasn't one.
pub fn send(client: Str, request: Str) -> Text {
  write_bytes(client, "{request}\n", 10s).bytes().utf8_lossy().trim_end()
}

// The model's clock doesn't count the time that requests take, so events' times are left out.
pub fn without_times(reply: Str) -> Text {
  lines = reply.lines().map(line => {
    (first, rest) = line.cut(' ')
    if time.parse(first) is none { line } else { rest else "" }
  })

  lines.join("\n")
}

// Returns a set's history, without the times.
pub fn history(tag: Str) -> List<Text> {
  send("desk", "HISTORY {tag}").lines()[1..].map(line => line.words().list()[1..].join(" "))
}

// Has red ask for work, which has to be this fetch, and do it.
pub fn fetch(number: Int, tag: Str) {
  job = send("red", "NEXT")
  expect job.starts_with("OK fetch {number} {tag} ")
  expect send("red", model.scan_for(job, :done) else panic("a fetch is a job")) == "OK"
}

// ## Starting and stopping

pub fn settings(
  racks: Int = 3,
  levels: Int = 1,
  positions: Int = 2,
  port: Int = 8090,
) -> List<Text> {
  [
    "--listen=127.0.0.1:{port}",
    "--racks={racks}",
    "--levels={levels}",
    "--positions={positions}",
    "COUNTER_TOKENS={token_list(counters)}",
    "SCANNER_TOKENS={token_list(scanners)}",
  ]
}

pub type Stop = sigterm | kill | power_loss

pub fn stop(way: Stop) {
  match way {
    :sigterm => send_sigterm()
    :kill => kill()
    :power_loss => power_loss()
  }
}

// Stops the server, starts it with `changed` or else as before, and signs every device in again.
pub fn restart(way: Stop, changed: [Text] = []) {
  stop(way)
  start(changed)
  reconnect_all()
}

// A test that calls this runs once for each way that the server can be stopped.
pub fn restart_each_way() { restart(each(Stop.all)) }

// ## Hotels to start from

// Runs `scene` on a machine where the server has yet to be started.
pub fn with_machine(scene: fn()) { scenarios.run(main.main, autostart: false, () => scene()) }

// Runs `scene` against a server with three racks of two slots each. Every device has signed in, on
// a connection that's named after it.
pub fn with_server(scene: fn()) {
  with_machine(() => {
    start(settings())
    connect_all()
    scene()
  })
}

// Runs `scene` with ann's A, bob's B, cy's C, dee's D and eve's E in the five lowest slots, and no
// settling time. Only R03-L1-P02 is free.
pub fn with_five_sets(scene: fn()) {
  with_server(() => {
    restart(:sigterm, settings() + ["--settle=0s"])
    for set in ["ann A", "bob B", "cy C", "dee D", "eve E"] { _ = send("desk", "CHECKIN {set}") }
    scene()
  })
}

// The same as `with_five_sets`, but R01-L1-P01 is free too, since A was fetched from it by job 1.
pub fn with_four_sets(scene: fn()) {
  with_five_sets(() => {
    _ = send("desk", "CHECKOUT ann A")
    _ = send("red", "NEXT")
    expect send("red", "DONE 1 A R01-L1-P01") == "OK"
    scene()
  })
}

// The same as `with_four_sets`, but red was sent to move E from R03-L1-P01 to R01-L1-P01, and blue
// has taken that over and reported E lost.
pub fn with_a_set_lost_in_a_move(scene: fn()) {
  with_four_sets(() => {
    expect send("red", "NEXT") == "OK move 2 E eve R03-L1-P01 R01-L1-P01"
    expect send("blue", "TAKE E") == "OK move 3 E eve R03-L1-P01 R01-L1-P01"
    expect send("blue", "LOST 3 E R03-L1-P01") == "OK"
    scene()
  })
}

// Fills the racks with ann's T0 to T5, and hands out T0 to T2 by jobs 1 to 3. That leaves T3 in
// R02-L1-P02, and T4 and T5 in rack 3.
pub fn empty_the_lower_racks() {
  for i in 0..6 { _ = send("desk", "CHECKIN ann T{i}") }
  for i, label in ["R01-L1-P01", "R01-L1-P02", "R02-L1-P01"] {
    _ = send("desk", "CHECKOUT ann T{i}")
    _ = send("red", "NEXT")
    expect send("red", "DONE {i + 1} T{i} {label}") == "OK"
  }
}
