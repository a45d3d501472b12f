// What's answered when the disk or the memory is full or failing.
import runtime
import server/scenarios { count_writes_containing, set_disk_fault, wait }
import ./helpers { empty_the_lower_racks, fetch, restart, send, with_five_sets, with_server }

with scenarios

test "on a full disk, changes are refused and sets can still be found" {
  with_server(() => {
    _ = send("desk", "CHECKIN ann T1")
    set_disk_fault(:full)
    expect send("desk", "CHECKIN bob T2") == "ERR down"
    expect send("till", "SHOW T2") == "ERR missing"
    expect send("till", "SHOW T1") == "OK T1 ann stored R01-L1-P01"

    set_disk_fault(:ok)
    wait(1m)
    expect send("desk", "CHECKIN bob T2") == "OK R01-L1-P02"
  })
}

test "when memory is short, only check-ins, put-backs and new swaps are refused" {
  with_server(() => {
    empty_the_lower_racks()
    wait(10m)
    runtime.simulate_memory_shortage(true)
    expect send("desk", "CHECKIN bob T6") == "ERR down"
    expect send("desk", "CHECKIN ann T0") == "ERR down"
    expect send("desk", "PUTBACK ann T0") == "ERR down"
    expect send("desk", "SWAP ann T3 T6") == "ERR down"
    expect send("desk", "SHOW T6") == "ERR missing"

    expect send("red", "NEXT") == "OK move 4 T5 ann R03-L1-P02 R01-L1-P01"
    expect send("blue", "TAKE T5") == "OK move 5 T5 ann R03-L1-P02 R01-L1-P01"
    expect send("blue", "LEAVE 5 T5 R03-L1-P02") == "OK"
    expect send("desk", "CHECKOUT ann T3") == "OK wanted R02-L1-P02"
    expect send("desk", "CANCEL ann T3") == "OK"
    expect send("desk", "CHECKOUT ann T4") == "OK wanted R03-L1-P01"
    expect send("red", "NEXT") == "OK fetch 6 T4 ann R03-L1-P01"
    expect send("red", "DONE 6 T4 R03-L1-P01") == "OK"
    expect send("red", "NEXT") == "OK move 7 T3 ann R02-L1-P02 R01-L1-P01"
    expect send("red", "LOST 7 T3 R02-L1-P02") == "OK"
    expect send("red", "FOUND T3 R02-L1-P02") == "OK"
    for verb in ["CLOSE", "OPEN"] { expect send("red", "{verb} R01-L1-P01") == "OK" }

    runtime.simulate_memory_shortage(false)
    expect send("desk", "CHECKIN bob T6") == "OK R01-L1-P01"
  })
}

test "when memory is short, a swap's slot is still reserved, and can be released" {
  with_five_sets(() => {
    _ = send("desk", "SWAP ann A W")
    runtime.simulate_memory_shortage(true)
    fetch(1, "A")
    expect send("desk", "CHECKIN ann W") == "ERR down"
    expect send("desk", "SHOW W") == "OK W ann reserved R01-L1-P01"
    expect send("desk", "RELEASE ann W") == "OK"
  })
}

test "a change that the disk may not have kept is answered with ERR unsure" {
  with_server(() => {
    _ = send("desk", "CHECKIN ann T1")
    set_disk_fault(:error)
    expect send("desk", "CHECKIN bob T2") == "ERR unsure"

    // Until the disk works, nobody is shown what a power failure could still undo.
    expect send("till", "SHOW T2") == "ERR down"
    expect send("till", "CHECKIN bob T3") == "ERR down"

    set_disk_fault(:ok)
    wait(1m)
    expect send("desk", "SETS bob") == "OK 1\nT2 bob stored R01-L1-P02"
    restart(:power_loss)
    expect send("desk", "SETS bob") == "OK 1\nT2 bob stored R01-L1-P02"
  })
}

test "a scanner that finds no work writes nothing to the disk" {
  with_server(() => {
    _ = send("desk", "CHECKIN ann T1")
    expect count_writes_containing("desk") > 0
    expect send("blue", "NEXT") == "ERR no_work"
    expect count_writes_containing("blue") == 0
  })
}
