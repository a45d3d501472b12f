// Tokens, roles and what a stranger can learn.
import fake_net
import json
import net
import server/scenarios {
  checkpoint, close, count_writes_containing, send_sigterm, start, wait, write_bytes,
}
import ./helpers {
  counters, restart, scanners, send, settings, sign_in, token, token_list, with_five_sets,
  with_machine, with_server,
}

with scenarios

test "nothing runs without a right token" {
  with_server(() => {
    first_line = each(
      "HELLO counter guess",
      "HELLO counter {token("red")}",
      "HELLO boss {token("desk")}",
      "HELLO",
      "SHOW T1",
      "",
    )
    reply = write_bytes("stranger", "{first_line}\nCHECKIN ann T1\n", 1s)
    expect reply.bytes() == "ERR denied\n"
    expect reply.is_closed()
    expect send("desk", "SHOW T1") == "ERR missing"
  })
}

test "a silent stranger is dropped, but a silent terminal isn't" {
  with_server(() => {
    expect write_bytes("stranger", "", 1m).is_closed()
    wait(8h)
    expect send("desk", "SETS ann") == "OK 0"
  })
}

test "a scanner can look sets up, but can't do the counter's work" {
  with_server(() => {
    expect send("red", "CHECKIN ann T1") == "ERR denied"
    expect send("red", "SETS ann") == "OK 0"
  })
}

test "the server doesn't start with a device's name that isn't a word" {
  with_server(() => {
    send_sigterm()
    since = checkpoint()
    start(["SCANNER_TOKENS=r d:{token("red")}"])
    expect since.exit_codes() == [2]
  })
}

test "the server doesn't start with a space or a semicolon between its tokens" {
  with_server(() => {
    (list, devices) = each(("COUNTER_TOKENS", counters), ("SCANNER_TOKENS", scanners))
    send_sigterm()
    since = checkpoint()
    start(["{list}={token_list(devices).replace(",", each(" ", ";"))}"])
    expect since.exit_codes() == [2]
    expect since.was_logged(list)
    for device in devices { expect since.places_reached(token(device)) == [] }
  })
}

test "whatever is typed into a token, the server either stops or lets it sign in" {
  with_server(() => {
    stray = u8(each(1..128))
    typed = "0123456789{Char(stray)}abcdef"
    as_json = "\{ {json.encode(typed)}: \"desk\" }"
    send_sigterm()
    since = checkpoint()
    start(["COUNTER_TOKENS={each("desk:{typed}", as_json)}"])
    if since.exit_codes() == [] {
      expect stray != ';'
      expect send("new", "HELLO counter {typed}") == "OK desk"
    } else {
      expect since.exit_codes() == [2] and not stray.is_letter()
      expect since.was_logged("COUNTER_TOKENS") and since.places_reached("0123456789") == []
    }
  })
}

test "a device may have two tokens, and a token that's in both lists works in both roles" {
  with_five_sets(() => {
    restart(:sigterm, ["SCANNER_TOKENS={token_list(scanners)},red:{token("desk")}"])
    expect send("desk", "CHECKOUT ann A") == "OK wanted R01-L1-P01"
    expect send("red", "NEXT") == "OK fetch 1 A ann R01-L1-P01"

    expect send("second red", "HELLO scanner {token("desk")}") == "OK red"
    expect send("second red", "CHECKOUT bob B") == "ERR denied"
    expect send("second red", "NEXT") == "OK fetch 1 A ann R01-L1-P01"
    expect send("second red", "DONE 1 A R01-L1-P01") == "OK"
    expect send("red", "DONE 1 A R01-L1-P01") == "ERR no_job"
  })
}

test "a token list may be JSON, and an empty one lets nobody sign in to its role" {
  with_machine(() => {
    lists: List<Text> = [`COUNTER_TOKENS={"desk-0123456789abcdef":"desk"}`, `SCANNER_TOKENS={}`]
    start(settings() + ["--settle=0s"] + lists)
    expect sign_in("desk") == "OK desk"
    expect send("desk", "CHECKIN ann A") == "OK R01-L1-P01"
    expect sign_in("red") == "ERR denied"
  })
}

// Sends lines on a new connection from a public address, and returns all that comes back. The
// scene's own connections are local, and so are never throttled.
fn send_from_outside(lines: Str) -> Text {
  fake_net.at(fake_net.nth_address(1))
  socket = net.connect("127.0.0.1", scenarios.port)
  socket.add(lines)
  _ = net.Net.shutdown(socket)
  var reply = List<u8>()
  while socket.next() is some(bytes) { reply.extend(bytes) }
  reply.utf8_lossy()
}

test "a public address that keeps guessing is throttled, but a right token still works there" {
  with_server(() => {
    guess = "HELLO counter guess\nCHECKIN ann T1\n"
    for _ in 0..30 { expect send_from_outside(guess) == "ERR denied\n" }
    expect send_from_outside(guess) == "ERR throttled\n"
    expect send_from_outside("HELLO counter {token("desk")}\nSHOW T1\n") == "OK desk\nERR missing\n"

    wait(1m)
    expect send_from_outside(guess) == "ERR denied\n"
  })
}

test "a stranger can't tell what's stored" {
  with_server(() => {
    line = each("SHOW T1", "SETS ann", "HISTORY T1", "CHECKOUT ann T1", "HELLO counter ann")
    before = send("stranger", line)
    expect send("desk", "CHECKIN ann T1") == "OK R01-L1-P01"
    close("stranger")
    expect send("stranger", line) == before
  })
}

test "no token reaches a reply, the log or the disk" {
  with_server(() => {
    since = checkpoint()
    secret = token("desk")
    expect send("stranger", "HELLO scanner {secret}") == "ERR denied"
    expect send("till", "HELLO counter {secret}") == "ERR unknown"
    expect send("desk", "CHECKIN ann T1") == "OK R01-L1-P01"
    start(["SCANNER_TOKENS=r d:{secret}"])

    expect since.exit_codes() == [0, 2]
    expect since.places_reached(secret) == []
    expect count_writes_containing(secret) == 0
  })
}
