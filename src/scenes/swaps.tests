// Seasonal swaps, which keep the outgoing set's slot for the incoming one.
import server/scenarios { checkpoint, send_sigterm, start }
import ./helpers {
  fetch, history, reconnect_all, restart_each_way, send, settings, with_five_sets, with_four_sets,
}

with scenarios

test "a swap's slot waits for the incoming set, and no move or other set is given it" {
  with_five_sets(() => {
    has_restarts = each(false, true)
    expect send("desk", "SWAP ann A W") == "OK wanted R01-L1-P01"
    if has_restarts { restart_each_way() }
    expect send("desk", "SHOW W") == "OK W ann expected A"
    expect send("desk", "SETS ann") == "OK 2\nA ann wanted R01-L1-P01\nW ann expected A"
    fetch(1, "A")
    if has_restarts { restart_each_way() }
    expect send("desk", "SLOT R01-L1-P01") == "OK W ann reserved R01-L1-P01"
    expect send("red", "NEXT") == "ERR no_work"
    expect send("desk", "CHECKIN fay F") == "OK R03-L1-P02"
    expect send("desk", "CHECKIN ann A") == "ERR full"
    expect send("desk", "CHECKIN ann W") == "OK R01-L1-P01"

    expect history("W")
      == ["expected R01-L1-P01 desk", "reserved R01-L1-P01 red", "checked_in R01-L1-P01 desk"]
    expect history("A") == [
      "checked_in R01-L1-P01 desk",
      "checked_out R01-L1-P01 desk",
      "fetch_started R01-L1-P01 red",
      "fetched R01-L1-P01 red",
    ]
  })
}

test "a set that's swapped during its move has its new slot reserved" {
  with_four_sets(() => {
    expect send("red", "NEXT") == "OK move 2 E eve R03-L1-P01 R01-L1-P01"
    expect send("desk", "SWAP eve E X") == "OK wanted R03-L1-P01 moving red R01-L1-P01"
    expect send("red", "DONE 2 E R01-L1-P01") == "OK"
    fetch(3, "E")
    expect send("desk", "SHOW X") == "OK X eve reserved R01-L1-P01"
    expect send("desk", "SLOT R03-L1-P01") == "OK empty"
    expect history("X") == ["expected R03-L1-P01 desk", "reserved R01-L1-P01 red"]
  })
}

test "a reserved slot can't be taken away, even if it's closed, but its set may get a lower one" {
  with_five_sets(() => {
    for request in ["SWAP eve E X", "CHECKOUT dee D"] { _ = send("desk", request) }
    fetch(1, "E")
    fetch(2, "D")
    is_closed = each(false, true)
    if is_closed { expect send("red", "CLOSE R03-L1-P01") == "OK" }
    send_sigterm()
    since = checkpoint()
    start(settings(racks: 2))
    expect since.exit_codes() == [2]

    start(settings(racks: 3))
    reconnect_all()
    expect send("desk", "SHOW X") == "OK X eve reserved R03-L1-P01"
    expect send("desk", "CHECKIN eve X") == "OK R02-L1-P02"
    expect send("desk", "SLOT R03-L1-P01") == if is_closed { "OK closed" } else { "OK empty" }
  })
}

test "in full racks, an incoming set waits until its slot is emptied and open" {
  with_five_sets(() => {
    for request in ["CHECKIN fay F", "SWAP ann A W"] { _ = send("desk", request) }
    expect send("desk", "CHECKIN ann W") == "ERR full"
    if each(false, true) { expect send("desk", "CLOSE R01-L1-P01") == "OK" }
    fetch(1, "A")
    expect send("desk", "CLOSE R01-L1-P01") == "OK"
    if each(false, true) { restart_each_way() }
    expect send("desk", "CHECKIN ann W") == "ERR full"
    expect send("desk", "SLOT R01-L1-P01") == "OK W ann reserved R01-L1-P01"
    expect send("desk", "OPEN R01-L1-P01") == "OK"
    expect send("desk", "CHECKIN ann W") == "OK R01-L1-P01"
  })
}

test "an early check-in ends a swap but not its check-out, and a cancellation ends both" {
  with_five_sets(() => {
    for request in ["SWAP ann A W", "SWAP bob B X"] { _ = send("desk", request) }
    expect send("desk", "CHECKIN ann W") == "OK R03-L1-P02"
    expect send("desk", "CANCEL bob B") == "OK"
    expect send("desk", "SHOW X") == "OK X bob away"
    expect history("X") == ["expected R01-L1-P02 desk", "released R01-L1-P02 desk"]
    expect send("desk", "SWAPS") == "OK 0"
    fetch(1, "A")
    expect send("desk", "SLOT R01-L1-P01") == "OK empty"
  })
}

test "a set can be swapped during its fetch, and a refused cancellation doesn't end that" {
  with_five_sets(() => {
    _ = send("desk", "CHECKOUT ann A")
    _ = send("red", "NEXT")
    expect send("desk", "SWAP ann A W") == "OK wanted R01-L1-P01 fetching red"
    expect history("A").size == 3
    expect send("desk", "CANCEL ann A") == "ERR busy"
    expect send("red", "DONE 1 A R01-L1-P01") == "OK"

    // A is in no swap now, so it can come back and start another, but not with W.
    expect send("desk", "CHECKIN ann A") == "OK R03-L1-P02"
    expect send("desk", "SWAP ann A W") == "ERR swapping"
    expect send("desk", "SWAP ann A V") == "OK wanted R03-L1-P02"
  })
}

test "only a counter can start a swap, of a customer's stored set for one that isn't stored" {
  with_five_sets(() => {
    expect send("desk", "SWAP ann Z W") == "ERR missing"
    expect send("desk", "SWAP bob A W") == "ERR not_yours"
    expect send("desk", "SWAP ann A B") == "ERR not_yours"
    expect send("desk", "SWAP ann A A") == "ERR stored"
    expect send("desk", "SWAP ann A") == "ERR bad"
    expect send("desk", "SHOW W") == "ERR missing"
    expect send("desk", "SHOW A") == "OK A ann stored R01-L1-P01"

    _ = send("desk", "SWAP ann A W")
    expect send("desk", "SWAP ann A W") == "ERR swapping"
    expect send("desk", "SWAP ann A V") == "ERR swapping"
    expect send("desk", "SHOW V") == "ERR missing"
    expect send("desk", "CHECKIN bob W") == "ERR not_yours"
    for request in ["CHECKOUT ann W", "CANCEL ann W", "SWAP ann W B"] {
      expect send("desk", request) == "ERR away"
    }

    expect send("red", "SWAP ann A W") == "ERR denied"
  })
}

test "a release ends a swap and frees its slot, but leaves a check-out standing" {
  with_five_sets(() => {
    for request in ["CHECKOUT bob B", "SWAP ann A W"] { _ = send("desk", request) }
    expect send("desk", "SWAP bob B X") == "OK wanted R01-L1-P02"
    expect send("red", "NEXT") == "OK fetch 1 B bob R01-L1-P02"
    expect send("red", "LOST 1 B R01-L1-P02") == "OK"
    fetch(2, "A")
    restart_each_way()
    expect send("desk", "SWAPS") == "OK 2\nW ann reserved R01-L1-P01\nX bob expected B"
    expect send("red", "SWAPS W") == "OK 1\nX bob expected B"
    expect send("red", "SWAPS W X") == "ERR bad"

    for set in ["ann W", "bob X"] { expect send("desk", "RELEASE {set}") == "OK" }
    if each(false, true) { restart_each_way() }
    expect send("desk", "SHOW B") == "OK B bob wanted R01-L1-P02 lost"
    expect send("red", "NEXT") == "OK move 3 E eve R03-L1-P01 R01-L1-P01"
    expect send("desk", "SHOW W") == "OK W ann away"
    expect history("W")[2..] == ["released R01-L1-P01 desk"]
    expect history("X")[1..] == ["released R01-L1-P02 desk"]
    expect send("desk", "CHECKIN cy X") == "ERR not_yours"
  })
}

test "only a counter can release a set, for its owner, while it's expected" {
  with_five_sets(() => {
    expect send("desk", "RELEASE ann W") == "ERR missing"
    _ = send("desk", "SWAP ann A W")
    expect send("desk", "RELEASE bob W") == "ERR not_yours"
    expect send("desk", "RELEASE bob A") == "ERR not_yours"
    expect send("desk", "RELEASE ann A") == "ERR not_expected"
    expect send("desk", "RELEASE ann") == "ERR bad"
    expect send("red", "RELEASE ann W") == "ERR denied"
    expect send("desk", "RELEASE ann W") == "OK"
    expect send("desk", "RELEASE ann W") == "ERR not_expected"
  })
}
