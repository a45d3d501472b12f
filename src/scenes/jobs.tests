// Check-outs, compaction and the scanners' jobs.
import server/scenarios { move_clock, wait }
import ./helpers { empty_the_lower_racks, history, restart, send, settings, with_server }

with scenarios

// ## Checking out

test "a check-out sends a worker to the owner's set, and frees its slot once it's scanned" {
  with_server(() => {
    for set in ["ann T1", "bob T2"] { _ = send("desk", "CHECKIN {set}") }
    expect send("red", "NEXT") == "ERR no_work"
    expect send("desk", "CHECKOUT ann T1") == "OK wanted R01-L1-P01"
    expect send("red", "NEXT") == "OK fetch 1 T1 ann R01-L1-P01"
    expect send("blue", "NEXT") == "ERR no_work"
    expect send("desk", "SHOW T1") == "OK T1 ann wanted R01-L1-P01 fetching red"
    expect send("desk", "CHECKIN cy T3") == "OK R02-L1-P01"

    expect send("red", "DONE 1 T1 R01-L1-P01") == "OK"
    expect send("desk", "SHOW T1") == "OK T1 ann away"
    expect send("desk", "CHECKIN cy T4") == "OK R01-L1-P01"
    expect send("desk", "CHECKIN bob T1") == "ERR not_yours"
    expect send("desk", "CHECKIN ann T1") == "OK R02-L1-P02"
  })
}

test "only a counter can check a set out, for its owner, once" {
  with_server(() => {
    _ = send("desk", "CHECKIN ann T1")
    expect send("red", "CHECKOUT ann T1") == "ERR denied"
    expect send("desk", "CHECKOUT bob T1") == "ERR not_yours"
    expect send("desk", "CHECKOUT ann T2") == "ERR missing"
    expect send("desk", "CHECKOUT ann T1") == "OK wanted R01-L1-P01"
    expect send("till", "CHECKOUT ann T1") == "ERR wanted"
    expect send("desk", "NEXT") == "ERR denied"

    _ = send("red", "NEXT")
    expect send("red", "DONE 1 T1 R01-L1-P01") == "OK"
    expect send("desk", "CHECKOUT ann T1") == "ERR away"
  })
}

test "a wrong scan doesn't end a fetch" {
  with_server(() => {
    for request in ["CHECKIN ann T1", "CHECKIN bob T2", "CHECKOUT ann T1"] {
      _ = send("desk", request)
    }

    _ = send("red", "NEXT")
    expect send("red", "DONE 1 T2 R01-L1-P02") == "ERR wrong_set"
    expect send("red", "DONE 1 T1 R01-L1-P02") == "ERR wrong_slot"
    expect send("red", "DONE 2 T1 R01-L1-P01") == "ERR no_job"
    expect send("red", "DONE one T1 R01-L1-P01") == "ERR bad"
    expect send("blue", "DONE 1 T1 R01-L1-P01") == "ERR no_job"
    expect send("red", "DONE 1 T1 R01-L1-P01") == "OK"
    expect send("red", "DONE 1 T1 R01-L1-P01") == "ERR no_job"
  })
}

test "sets are fetched in the order of their check-outs, and a job outlasts a restart" {
  with_server(() => {
    for tag in ["T1", "T2"] { _ = send("desk", "CHECKIN ann {tag}") }
    for tag in ["T2", "T1"] { _ = send("desk", "CHECKOUT ann {tag}") }
    expect send("red", "NEXT") == "OK fetch 1 T2 ann R01-L1-P02"

    restart(:power_loss)
    expect send("red", "NEXT") == "OK fetch 1 T2 ann R01-L1-P02"
    expect send("blue", "NEXT") == "OK fetch 2 T1 ann R01-L1-P01"
  })
}

// ## Compaction

test "compaction brings the highest sets down, and stops when no lower rack has room" {
  with_server(() => {
    empty_the_lower_racks()
    wait(10m)
    expect send("red", "NEXT") == "OK move 4 T5 ann R03-L1-P02 R01-L1-P01"
    expect send("blue", "NEXT") == "OK move 5 T4 ann R03-L1-P01 R01-L1-P02"
    expect send("blue", "DONE 5 T4 R01-L1-P02") == "OK"
    expect send("red", "DONE 4 T5 R01-L1-P01") == "OK"

    wait(10m)
    expect send("red", "NEXT") == "ERR no_work"
    expect send("desk", "SLOT R03-L1-P02") == "OK empty"
    expect history("T5")
      == ["checked_in R03-L1-P02 desk", "move_started R03-L1-P02 red", "moved R01-L1-P01 red"]
  })
}

test "a set isn't moved until it has had time to reach its slot" {
  with_server(() => {
    empty_the_lower_racks()
    wait(9m)
    expect send("red", "NEXT") == "ERR no_work"

    restart(:sigterm, settings() + ["--settle=5m"])
    expect send("red", "NEXT") == "OK move 4 T5 ann R03-L1-P02 R01-L1-P01"
  })
}

test "a clock that was a year ahead doesn't hold compaction up" {
  with_server(() => {
    move_clock(365 * 24h)
    empty_the_lower_racks()
    move_clock(-365 * 24h)
    expect send("red", "NEXT") == "OK move 4 T5 ann R03-L1-P02 R01-L1-P01"
  })
}

test "both of a move's slots are kept for its set, through a restart too" {
  with_server(() => {
    empty_the_lower_racks()
    wait(10m)
    _ = send("red", "NEXT")
    restart(:power_loss)

    expect send("desk", "SLOT R01-L1-P01") == "OK T5 ann stored R03-L1-P02 moving red R01-L1-P01"
    expect send("desk", "CHECKIN bob T6") == "OK R01-L1-P02"
    expect send("desk", "CHECKIN bob T7") == "OK R02-L1-P01"
    expect send("desk", "CHECKIN bob T8") == "ERR full"
    expect send("red", "DONE 4 T5 R03-L1-P02") == "ERR wrong_slot"
    expect send("red", "DONE 4 T5 R01-L1-P01") == "OK"
    expect send("desk", "CHECKIN bob T8") == "OK R03-L1-P02"
  })
}

test "a set that's checked out during its move is fetched from its new slot, before other moves" {
  with_server(() => {
    empty_the_lower_racks()
    wait(10m)
    _ = send("red", "NEXT")
    expect send("desk", "CHECKOUT ann T5") == "OK wanted R03-L1-P02 moving red R01-L1-P01"
    expect send("blue", "NEXT") == "OK move 5 T4 ann R03-L1-P01 R01-L1-P02"
    expect send("red", "DONE 4 T5 R01-L1-P01") == "OK"
    expect send("red", "NEXT") == "OK fetch 6 T5 ann R01-L1-P01"
  })
}

// ## Work that isn't finished

test "a check-out can be canceled until a worker is sent" {
  with_server(() => {
    _ = send("desk", "CHECKIN ann T1")
    expect send("desk", "CANCEL ann T1") == "ERR not_wanted"
    _ = send("desk", "CHECKOUT ann T1")
    expect send("desk", "CANCEL bob T1") == "ERR not_yours"
    expect send("red", "CANCEL ann T1") == "ERR denied"
    expect send("desk", "CANCEL ann T1") == "OK"
    expect send("red", "NEXT") == "ERR no_work"

    _ = send("desk", "CHECKOUT ann T1")
    _ = send("red", "NEXT")
    expect send("desk", "CANCEL ann T1") == "ERR busy"
    expect history("T1")[2] == "canceled R01-L1-P01 desk"
  })
}

test "a fetch that's left goes to the end of the line" {
  with_server(() => {
    for tag in ["T1", "T2"] { _ = send("desk", "CHECKIN ann {tag}") }
    for tag in ["T1", "T2"] { _ = send("desk", "CHECKOUT ann {tag}") }
    _ = send("red", "NEXT")
    expect send("desk", "LEAVE 1 T1 R01-L1-P01") == "ERR denied"
    expect send("red", "LEAVE 1 T1 R01-L1-P01") == "OK"
    expect send("red", "NEXT") == "OK fetch 2 T2 ann R01-L1-P02"
    expect send("blue", "NEXT") == "OK fetch 3 T1 ann R01-L1-P01"
  })
}

test "a move that's left frees its target, and the next move is for another set" {
  with_server(() => {
    empty_the_lower_racks()
    wait(10m)
    _ = send("red", "NEXT")
    expect send("red", "LEAVE 4 T5 R01-L1-P01") == "ERR wrong_slot"
    expect send("red", "LEAVE 4 T5 R03-L1-P02") == "OK"
    expect send("red", "NEXT") == "OK move 5 T4 ann R03-L1-P01 R01-L1-P01"
  })
}

test "a colleague can take over from a dead scanner, whose late scan is then refused" {
  with_server(() => {
    empty_the_lower_racks()
    wait(10m)
    _ = send("red", "NEXT")
    _ = send("desk", "CHECKOUT ann T5")
    expect send("desk", "TAKE T5") == "ERR denied"
    expect send("red", "TAKE T5") == "ERR busy"
    expect send("blue", "TAKE T4") == "ERR no_job"
    expect send("blue", "TAKE T5") == "OK move 5 T5 ann R03-L1-P02 R01-L1-P01"
    expect send("red", "DONE 4 T5 R01-L1-P01") == "ERR no_job"

    expect send("blue", "LEAVE 5 T5 R03-L1-P02") == "OK"
    expect send("blue", "NEXT") == "OK fetch 6 T5 ann R03-L1-P02"
    expect history("T5")[3..5] == ["taken_over R03-L1-P02 blue", "left R03-L1-P02 blue"]
  })
}
