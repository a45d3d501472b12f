// Sets that a worker can't find, from LOST to FOUND.
import server/scenarios { checkpoint, kill, send_sigterm, start, wait }
import ./helpers {
  empty_the_lower_racks, fetch, history, restart, restart_each_way, send, settings,
  with_a_set_lost_in_a_move, with_four_sets, with_server,
}

with scenarios

test "a lost set holds up no other work, and keeps its place in line until it's found" {
  with_four_sets(() => {
    _ = send("desk", "CHECKOUT bob B")
    expect send("red", "NEXT") == "OK fetch 2 B bob R01-L1-P02"
    expect send("red", "LOST 2 B R01-L1-P02") == "OK"
    if each(false, true) { restart_each_way() }
    expect send("desk", "SHOW B") == "OK B bob wanted R01-L1-P02 lost"
    expect send("desk", "SLOT R01-L1-P02") == "OK B bob wanted R01-L1-P02 lost"
    expect send("desk", "SETS bob") == "OK 1\nB bob wanted R01-L1-P02 lost"
    expect send("blue", "TAKE B") == "ERR no_job"
    expect send("red", "NEXT") == "OK move 3 E eve R03-L1-P01 R01-L1-P01"

    expect send("red", "DONE 3 E R01-L1-P01") == "OK"
    _ = send("desk", "CHECKOUT cy C")
    expect send("red", "FOUND B R02-L1-P01") == "ERR wrong_slot"
    expect send("red", "FOUND B R01-L1-P02") == "OK"
    expect send("red", "FOUND B R01-L1-P02") == "ERR not_lost"
    expect send("red", "NEXT") == "OK fetch 4 B bob R01-L1-P02"
    expect history("B") == [
      "checked_in R01-L1-P02 desk",
      "checked_out R01-L1-P02 desk",
      "fetch_started R01-L1-P02 red",
      "lost R01-L1-P02 red",
      "found R01-L1-P02 red",
      "fetch_started R01-L1-P02 red",
    ]
  })
}

test "a set that's lost on a move keeps its owner and its slots, and holds up no other move" {
  with_four_sets(() => {
    expect send("red", "NEXT") == "OK move 2 E eve R03-L1-P01 R01-L1-P01"
    expect send("red", "LOST 2 E R01-L1-P01") == "ERR wrong_slot"
    expect send("red", "LOST 2 D R02-L1-P02") == "ERR wrong_set"
    expect send("blue", "LOST 2 E R03-L1-P01") == "ERR no_job"
    expect send("red", "LOST 2 E R03-L1-P01") == "OK"
    _ = send("desk", "CHECKOUT bob B")
    fetch(3, "B")
    expect send("red", "NEXT") == "OK move 4 D dee R02-L1-P02 R01-L1-P02"
    expect send("desk", "CHECKIN eve E") == "ERR stored"
    expect send("desk", "CHECKOUT eve E") == "OK wanted R03-L1-P01 lost R01-L1-P01"
    expect send("desk", "CANCEL eve E") == "OK"

    restart_each_way()
    expect send("desk", "SHOW E") == "OK E eve stored R03-L1-P01 lost R01-L1-P01"
    expect send("desk", "CHECKIN fay F") == "OK R03-L1-P02"
    expect send("desk", "CHECKIN gus G") == "ERR full"
  })
}

test "a set that's lost in a move holds both slots, through a restart, until it's found" {
  with_a_set_lost_in_a_move(() => {
    expect send("desk", "CHECKIN fay F") == "OK R03-L1-P02"
    expect send("red", "NEXT") == "ERR no_work"
    for request in ["SHOW E", "SLOT R01-L1-P01"] {
      expect send("desk", request) == "OK E eve stored R03-L1-P01 lost R01-L1-P01"
    }

    restart_each_way()
    expect send("desk", "PUTBACK ann A") == "ERR full"
    expect send("red", "FOUND E R02-L1-P01") == "ERR wrong_slot"
    expect send("red", "FOUND E R01-L1-P01") == "OK"
    expect send("desk", "SHOW E") == "OK E eve stored R01-L1-P01"
    expect send("desk", "CHECKIN gus G") == "OK R03-L1-P01"
    expect history("E").last_items(2) == ["lost R03-L1-P01 blue", "found R01-L1-P01 red"]
  })
}

test "a set that's lost in a move, and found in its old slot, gives up the target" {
  with_a_set_lost_in_a_move(() => {
    expect send("red", "NEXT") == "ERR no_work"
    expect send("red", "FOUND E R03-L1-P01") == "OK"
    expect send("red", "SLOT R01-L1-P01") == "OK empty"
    expect send("red", "NEXT") == "OK move 4 E eve R03-L1-P01 R01-L1-P01"
  })
}

test "a lost set that's found at its move's target, even a closed one, is fetched from there" {
  with_a_set_lost_in_a_move(() => {
    expect send("desk", "SWAP eve E W") == "OK wanted R03-L1-P01 lost R01-L1-P01"
    expect send("desk", "CLOSE R01-L1-P01") == "OK"
    if each(false, true) { restart_each_way() }
    expect send("red", "FOUND E R01-L1-P01") == "OK"
    expect send("red", "NEXT") == "OK fetch 4 E eve R01-L1-P01"
    expect send("red", "DONE 4 E R01-L1-P01") == "OK"
    expect send("desk", "SHOW W") == "OK W eve reserved R01-L1-P01"
  })
}

test "a set that's found at its move's target, and lost again in a fetch, holds only that slot" {
  with_four_sets(() => {
    expect send("red", "NEXT") == "OK move 2 E eve R03-L1-P01 R01-L1-P01"
    expect send("red", "LOST 2 E R03-L1-P01") == "OK"
    expect send("desk", "SWAP eve E W") == "OK wanted R03-L1-P01 lost R01-L1-P01"
    expect send("blue", "FOUND E R01-L1-P01") == "OK"
    expect send("red", "NEXT") == "OK fetch 3 E eve R01-L1-P01"
    expect send("red", "LOST 3 E R01-L1-P01") == "OK"

    restart_each_way()
    expect send("desk", "SHOW E") == "OK E eve wanted R01-L1-P01 lost"
    expect send("red", "FOUND E R03-L1-P01") == "ERR wrong_slot"
    expect send("desk", "CANCEL eve E") == "OK"
    expect history("W") == ["expected R03-L1-P01 desk", "released R01-L1-P01 desk"]
  })
}

test "a lost set's slot can't be taken away" {
  with_four_sets(() => {
    _ = send("red", "NEXT")
    expect send("red", "LOST 2 E R03-L1-P01") == "OK"
    kill()
    since = checkpoint()
    start(settings(racks: 2))
    expect since.exit_codes() == [2]
  })
}

test "a lost set's target can't be taken away, even if the layout would still have its old slot" {
  with_four_sets(() => {
    restart(:sigterm, settings(levels: 2) + ["--settle=0s"])
    for request in ["CLOSE R01-L1-P01", "NEXT", "LOST 2 E R03-L1-P01"] { _ = send("red", request) }
    expect send("desk", "SHOW E") == "OK E eve stored R03-L1-P01 lost R01-L2-P01"
    if each(false, true) { kill() } else { send_sigterm() }
    since = checkpoint()
    start(settings(levels: 1))
    expect since.exit_codes() == [2]
  })
}

test "a scanner that has another job can find a set, which then has to settle before it's moved" {
  with_server(() => {
    empty_the_lower_racks()
    wait(10m)
    _ = send("red", "NEXT")
    expect send("red", "LOST 4 T5 R03-L1-P02") == "OK"
    expect send("blue", "NEXT") == "OK move 5 T4 ann R03-L1-P01 R01-L1-P02"

    wait(1h)
    expect send("blue", "FOUND T5 R03-L1-P02") == "OK"
    expect send("blue", "NEXT") == "OK move 5 T4 ann R03-L1-P01 R01-L1-P02"
    expect send("red", "NEXT") == "OK move 6 T3 ann R02-L1-P02 R01-L1-P01"
    expect send("red", "DONE 6 T3 R01-L1-P01") == "OK"
    wait(9m)
    expect send("red", "NEXT") == "ERR no_work"
    wait(1m)
    expect send("red", "NEXT") == "OK move 7 T5 ann R03-L1-P02 R02-L1-P01"
  })
}

test "only a scanner can report a set lost, on its job, or found, once it's lost" {
  with_four_sets(() => {
    (request, refusal) = each(
      ("LOST 1 A R01-L1-P01", "ERR no_job"),
      ("FOUND Z R01-L1-P01", "ERR missing"),
      ("FOUND A R01-L1-P01", "ERR not_lost"),
      ("FOUND B R04-L1-P01", "ERR not_lost"),
    )
    expect send("red", request) == refusal
    expect send("desk", request) == "ERR denied"
    for malformed in ["LOST 1 A", "FOUND A"] { expect send("red", malformed) == "ERR bad" }
  })
}
