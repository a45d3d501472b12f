// Each set's events, as HISTORY lists them.
import time
import server/scenarios { move_clock }
import ./helpers { history, restart, send, with_server }

with scenarios

test "a set's history runs on through seasons and restarts" {
  with_server(() => {
    for request in ["CHECKIN ann T1", "CHECKOUT bob T1"] { _ = send("desk", request) }
    _ = send("till", "CHECKOUT ann T1")
    restart(:sigterm)

    for request in ["NEXT", "NEXT", "DONE 1 T1 R01-L1-P01"] { _ = send("red", request) }
    restart(:power_loss)

    for set in ["bob T2", "ann T1"] { _ = send("desk", "CHECKIN {set}") }
    expect history("T1") == [
      "checked_in R01-L1-P01 desk",
      "checked_out R01-L1-P01 till",
      "fetch_started R01-L1-P01 red",
      "fetched R01-L1-P01 red",
      "checked_in R01-L1-P02 desk",
    ]
    expect send("desk", "HISTORY T1 5") == "OK 0"
    expect send("desk", "HISTORY T1 {Int.max_value()}") == "ERR bad"
    expect send("desk", "HISTORY T3") == "ERR missing"
  })
}

test "an event keeps its time when the log is run again" {
  with_server(() => {
    _ = send("desk", "CHECKIN ann T1")
    before = send("desk", "HISTORY T1")
    at = time.parse(before.words().list()[2]) else panic("an event begins with its time")
    expect Clock.now() - 1s < at <= Clock.now()

    move_clock(24h)
    restart(:power_loss)
    expect send("desk", "HISTORY T1") == before
  })
}
