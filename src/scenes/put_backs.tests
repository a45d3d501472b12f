// Putting a set back in the slot that it was fetched from.
import server/scenarios { move_clock, wait }
import ./helpers {
  empty_the_lower_racks, fetch, history, restart, restart_each_way, send, settings, with_five_sets,
  with_four_sets, with_server,
}

with scenarios

test "a set is put back where it was fetched from, even if a lower slot is free" {
  with_five_sets(() => {
    for set in ["ann A", "dee D"] { _ = send("desk", "CHECKOUT {set}") }
    fetch(1, "A")
    fetch(2, "D")
    expect send("desk", "PUTBACK dee D") == "OK R02-L1-P02"
    expect send("desk", "SHOW D") == "OK D dee stored R02-L1-P02"
    expect history("D") == [
      "checked_in R02-L1-P02 desk",
      "checked_out R02-L1-P02 desk",
      "fetch_started R02-L1-P02 red",
      "fetched R02-L1-P02 red",
      "checked_in R02-L1-P02 desk",
    ]
    expect send("desk", "CHECKIN fay F") == "OK R01-L1-P01"
  })
}

test "a set that was moved goes back to its new slot, after a restart too" {
  with_five_sets(() => {
    _ = send("desk", "CHECKOUT bob B")
    fetch(1, "B")
    expect send("red", "NEXT") == "OK move 2 E eve R03-L1-P01 R01-L1-P02"
    expect send("red", "DONE 2 E R01-L1-P02") == "OK"
    for set in ["ann A", "eve E"] { _ = send("desk", "CHECKOUT {set}") }
    fetch(3, "A")
    fetch(4, "E")
    restart_each_way()
    expect send("desk", "PUTBACK eve E") == "OK R01-L1-P02"
  })
}

test "a set that was fetched twice goes back to the later slot, however long ago that was" {
  with_four_sets(() => {
    _ = send("desk", "CHECKOUT eve E")
    fetch(2, "E")
    expect send("desk", "CHECKIN eve E") == "OK R01-L1-P01"
    expect send("desk", "CHECKIN ann A") == "OK R03-L1-P01"
    for set in ["eve E", "ann A"] { _ = send("desk", "CHECKOUT {set}") }
    fetch(3, "E")
    fetch(4, "A")
    move_clock(10 * 365 * 24h)
    expect send("desk", "PUTBACK ann A") == "OK R03-L1-P01"
    expect send("desk", "PUTBACK eve E") == "OK R01-L1-P01"
  })
}

test "putting back an incoming set ends its swap, and frees the slot that it had reserved" {
  with_five_sets(() => {
    for request in ["CHECKIN eve X", "CHECKOUT eve E"] { _ = send("desk", request) }
    fetch(1, "E")
    _ = send("desk", "SWAP eve X E")
    fetch(2, "X")
    expect send("desk", "PUTBACK eve E") == "OK R03-L1-P01"
    expect send("desk", "SLOT R03-L1-P02") == "OK empty"
    expect send("desk", "SWAPS") == "OK 0"
    expect history("E")[4..]
      == ["expected R03-L1-P02 desk", "reserved R03-L1-P02 red", "checked_in R03-L1-P01 desk"]
  })
}

test "a set that's put back has to settle before it's moved" {
  with_server(() => {
    empty_the_lower_racks()
    for tag in ["T4", "T5"] { _ = send("desk", "CHECKOUT ann {tag}") }
    fetch(4, "T4")
    fetch(5, "T5")
    wait(1h)
    expect send("desk", "PUTBACK ann T5") == "OK R03-L1-P02"
    expect send("blue", "NEXT") == "OK move 6 T3 ann R02-L1-P02 R01-L1-P01"
    wait(9m)
    expect send("red", "NEXT") == "ERR no_work"
    wait(1m)
    expect send("red", "NEXT") == "OK move 7 T5 ann R03-L1-P02 R01-L1-P02"
  })
}

test "a put-back whose old slot is taken or closed gets the one that a check-in would, or ERR full" {
  with_four_sets(() => {
    match each("stored", "move", "reserved", "closed") {
      "stored" => expect send("desk", "CHECKIN ann F") == "OK R01-L1-P01"
      "move" => expect send("red", "NEXT") == "OK move 2 E eve R03-L1-P01 R01-L1-P01"
      "reserved" => {
        for request in ["CHECKIN fay F", "SWAP fay F G"] { _ = send("desk", request) }
        fetch(2, "F")
      }
      else => expect send("desk", "CLOSE R01-L1-P01") == "OK"
    }

    old_slot = send("desk", "SLOT R01-L1-P01")
    expect send("desk", "CLOSE R03-L1-P02") == "OK"
    expect send("desk", "PUTBACK ann A") == "ERR full"
    expect send("desk", "OPEN R03-L1-P02") == "OK"
    expect send("desk", "PUTBACK ann A") == "OK R03-L1-P02"
    restart_each_way()
    expect send("desk", "SHOW A") == "OK A ann stored R03-L1-P02"
    expect history("A")[4..] == ["checked_in R03-L1-P02 desk"]
    expect send("desk", "SLOT R01-L1-P01") == old_slot
  })
}

test "a set whose old slot a restart has taken away is put back where a check-in would go" {
  with_four_sets(() => {
    _ = send("desk", "CHECKOUT eve E")
    fetch(2, "E")
    restart(:sigterm, settings(racks: 2))
    expect send("desk", "PUTBACK eve E") == "OK R01-L1-P01"
  })
}

test "a put-back releases the customer's other set, which had the slot reserved" {
  with_five_sets(() => {
    for request in ["CHECKIN fay F", "SWAP ann A W"] { _ = send("desk", request) }
    fetch(1, "A")
    expect send("desk", "CHECKIN ann A") == "ERR full"
    expect send("desk", "PUTBACK ann A") == "OK R01-L1-P01"
    restart_each_way()
    expect send("desk", "SLOT R01-L1-P01") == "OK A ann stored R01-L1-P01"
    expect send("desk", "SHOW W") == "OK W ann away"
    expect send("desk", "SWAPS") == "OK 0"
    expect history("W")
      == ["expected R01-L1-P01 desk", "reserved R01-L1-P01 red", "released R01-L1-P01 desk"]
  })
}

test "a put-back releases a closed slot's reservation only if it finds another slot" {
  with_five_sets(() => {
    for request in ["SWAP ann A W", "CLOSE R01-L1-P01", "CLOSE R03-L1-P02"] {
      _ = send("desk", request)
    }

    fetch(1, "A")
    expect send("desk", "PUTBACK ann A") == "ERR full"
    expect send("desk", "SHOW W") == "OK W ann reserved R01-L1-P01"
    expect history("W").size == 2

    expect send("desk", "OPEN R03-L1-P02") == "OK"
    expect send("desk", "PUTBACK ann A") == "OK R03-L1-P02"
    expect send("desk", "SLOT R01-L1-P01") == "OK closed"
    expect history("W")[2..] == ["released R01-L1-P01 desk"]
  })
}

test "a put-back releases the customer's incoming set, whichever of their swaps reserved the slot" {
  with_four_sets(() => {
    expect send("desk", "CHECKIN ann X") == "OK R01-L1-P01"
    expect send("desk", "SWAP ann X Y") == "OK wanted R01-L1-P01"
    fetch(2, "X")
    expect send("desk", "PUTBACK ann A") == "OK R01-L1-P01"
    expect send("desk", "SHOW Y") == "OK Y ann away"
    expect send("desk", "PUTBACK ann X") == "OK R03-L1-P02"
  })
}

test "a put-back can end two swaps, and leaves the check-out of its own standing" {
  with_five_sets(() => {
    for request in ["CHECKIN ann V", "SWAP ann A W"] { _ = send("desk", request) }
    fetch(1, "A")
    _ = send("desk", "SWAP ann V A")
    expect send("desk", "PUTBACK ann A") == "OK R01-L1-P01"
    expect send("desk", "SETS ann")
      == "OK 3\nA ann stored R01-L1-P01\nV ann wanted R03-L1-P02\nW ann away"
  })
}

test "a put-back doesn't release its own set, and falls back on its reservation in full racks" {
  with_four_sets(() => {
    for set in ["ann V", "ann W"] { _ = send("desk", "CHECKIN {set}") }
    (outgoing, label) = each(("V", "R01-L1-P01"), ("W", "R03-L1-P02"))
    _ = send("desk", "SWAP ann {outgoing} A")
    fetch(2, outgoing)
    expect send("desk", "PUTBACK ann A") == "OK {label}"
    expect history("A")[5..] == ["reserved {label} red", "checked_in {label} desk"]
  })
}

test "only a counter can put a set back, for its owner, once it has been fetched" {
  with_five_sets(() => {
    expect send("desk", "PUTBACK ann Z") == "ERR missing"
    expect send("desk", "PUTBACK bob A") == "ERR not_yours"
    expect send("desk", "PUTBACK ann A") == "ERR stored"
    _ = send("desk", "CHECKOUT ann A")
    _ = send("red", "NEXT")
    expect send("desk", "PUTBACK ann A") == "ERR stored"

    _ = send("desk", "SWAP bob B X")
    expect send("desk", "PUTBACK ann X") == "ERR not_yours"
    expect send("desk", "PUTBACK bob X") == "ERR not_fetched"
    expect send("desk", "SHOW X") == "OK X bob expected B"
    expect send("desk", "PUTBACK ann") == "ERR bad"
    expect send("red", "PUTBACK ann A") == "ERR denied"
  })
}
