// Checking sets in, and finding them.
import server/scenarios
import ../model { Setup }
import ./helpers { restart, send, with_server }

with scenarios

test "check-ins fill the racks from the lowest slot, until they're full" {
  with_server(() => {
    labels = ["R01-L1-P01", "R01-L1-P02", "R02-L1-P01", "R02-L1-P02", "R03-L1-P01", "R03-L1-P02"]
    for i, label in labels { expect send("desk", "CHECKIN ann T{i}") == "OK {label}" }
    expect send("desk", "CHECKIN ann T6") == "ERR full"
  })
}

test "a set can't be checked in twice, even after a power failure" {
  with_server(() => {
    expect send("desk", "CHECKIN ann T1") == "OK R01-L1-P01"
    restart(:power_loss)
    expect send("till", "CHECKIN ann T1") == "ERR stored"
    expect send("till", "CHECKIN bob T1") == "ERR not_yours"
    expect send("till", "CHECKIN bob T2") == "OK R01-L1-P02"
  })
}

test "tags and customers are compared exactly, and sets are listed in the order of their bytes" {
  with_server(() => {
    labels = Setup {}.labels()
    for i, set in ["ann t1", "ann T2", "ann T10", "Ann T1"] {
      expect send("desk", "CHECKIN {set}") == "OK {labels[i]}"
    }

    expect send("desk", "CHECKOUT Ann t1") == "ERR not_yours"
    expect send("desk", "SETS ann")
      == "OK 3\nT10 ann stored R02-L1-P01\nT2 ann stored R01-L1-P02\nt1 ann stored R01-L1-P01"
  })
}

test "a set is found by its tag, its slot or its owner" {
  with_server(() => {
    for set in ["ann T3", "bob T2", "ann T1"] { _ = send("desk", "CHECKIN {set}") }

    expect send("desk", "SHOW T2") == "OK T2 bob stored R01-L1-P02"
    expect send("desk", "SHOW T4") == "ERR missing"
    expect send("desk", "SLOT R02-L1-P01") == "OK T1 ann stored R02-L1-P01"
    expect send("desk", "SLOT R02-L1-P02") == "OK empty"
    expect send("desk", "SLOT R02-L1-P03") == "ERR missing"
    expect send("desk", "SLOT R2-L1-P1") == "ERR bad"
    expect send("desk", "SETS ann") == "OK 2\nT1 ann stored R02-L1-P01\nT3 ann stored R01-L1-P01"
    expect send("desk", "SETS ann T1") == "OK 1\nT3 ann stored R01-L1-P01"
    expect send("desk", "SETS cy") == "OK 0"
  })
}
