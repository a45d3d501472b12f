// Taking slots out of use, by CLOSE and OPEN.
import server/scenarios { start }
import ./helpers { history, restart, restart_each_way, send, settings, with_four_sets }

with scenarios

test "a closed slot is given to no check-in and no move, until it's opened" {
  with_four_sets(() => {
    device = each("desk", "red")
    for _ in 0..2 { expect send(device, "CLOSE R01-L1-P01") == "OK" }
    expect send("desk", "SLOT R01-L1-P01") == "OK closed"
    expect send("red", "NEXT") == "ERR no_work"
    expect send("desk", "CHECKIN fay F") == "OK R03-L1-P02"
    expect send("desk", "CHECKIN gus G") == "ERR full"

    for _ in 0..2 { expect send(device, "OPEN R01-L1-P01") == "OK" }
    expect send("desk", "CHECKIN gus G") == "OK R01-L1-P01"
  })
}

test "a move whose target is closed can still be left, done or taken over, after a restart too" {
  with_four_sets(() => {
    expect send("red", "NEXT") == "OK move 2 E eve R03-L1-P01 R01-L1-P01"
    expect send("red", "CLOSE R01-L1-P01") == "OK"
    if each(false, true) { restart_each_way() }
    expect send("red", "SLOT R01-L1-P01") == "OK E eve stored R03-L1-P01 moving red R01-L1-P01"

    match each("LEAVE", "DONE", "TAKE") {
      "LEAVE" => {
        expect send("red", "LEAVE 2 E R03-L1-P01") == "OK"
        expect send("red", "NEXT") == "ERR no_work"
      }
      "DONE" => {
        expect send("red", "DONE 2 E R01-L1-P01") == "OK"
        expect send("desk", "SHOW E") == "OK E eve stored R01-L1-P01"
      }
      else => expect send("blue", "TAKE E") == "OK move 3 E eve R03-L1-P01 R01-L1-P01"
    }
  })
}

test "a set in a closed slot is fetched or moved as usual, and the slot stays closed" {
  with_four_sets(() => {
    for label in ["R01-L1-P02", "R03-L1-P01"] { expect send("desk", "CLOSE {label}") == "OK" }
    restart_each_way()
    expect history("B") == ["checked_in R01-L1-P02 desk"]
    expect send("desk", "CHECKOUT bob B") == "OK wanted R01-L1-P02"
    expect send("red", "NEXT") == "OK fetch 2 B bob R01-L1-P02"
    expect send("red", "DONE 2 B R01-L1-P02") == "OK"
    expect send("red", "NEXT") == "OK move 3 E eve R03-L1-P01 R01-L1-P01"
    expect send("red", "DONE 3 E R01-L1-P01") == "OK"
    for label in ["R01-L1-P02", "R03-L1-P01"] { expect send("desk", "SLOT {label}") == "OK closed" }
  })
}

test "closed slots are listed, apart from one that a restart has taken away for the time being" {
  with_four_sets(() => {
    _ = send("red", "NEXT")
    expect send("red", "DONE 2 E R01-L1-P01") == "OK"
    for label in ["R03-L1-P01", "R01-L1-P02"] { expect send("red", "CLOSE {label}") == "OK" }
    expect send("red", "CLOSED") == "OK 2\nR01-L1-P02\nR03-L1-P01"
    expect send("desk", "CLOSED R01-L1-P02") == "OK 1\nR03-L1-P01"
    expect send("desk", "CLOSED R04-L1-P01") == "OK 0"
    expect send("desk", "CLOSED R1") == "ERR bad"
    expect send("desk", "CLOSED R01-L1-P01 R01-L1-P02") == "ERR bad"

    start(settings(racks: 2))
    restart_each_way()
    expect send("red", "CLOSED") == "OK 1\nR01-L1-P02"
    expect send("red", "OPEN R03-L1-P01") == "ERR missing"

    restart(:sigterm, settings(racks: 3))
    expect send("desk", "CHECKIN fay F") == "OK R03-L1-P02"
  })
}

test "only a slot in the layout can be closed or opened" {
  with_four_sets(() => {
    verb = each("CLOSE", "OPEN")
    expect send("red", "{verb} R04-L1-P01") == "ERR missing"
    expect send("red", "{verb} R1") == "ERR bad"
    expect send("red", verb) == "ERR bad"
  })
}
