// Starting and stopping the server, and changing its racks. The other scenes are in scenes/.
import tasks
import server/scenarios {
  checkpoint, listen_at, send_sigterm, set_disk_fault, start, start_build, wait,
}
import ./scenes/helpers { reconnect_all, restart, send, settings, with_machine, with_server }

with scenarios

test "the server doesn't start with a size that's out of range, and says what the range is" {
  with_machine(() => {
    (flags, message) = each(
      (settings(racks: 100), "--racks must be 1 to 99"),
      (settings(racks: 300), "--racks must be 1 to 99"),
      (settings(levels: 10), "--levels must be 1 to 9"),
      (settings(positions: 100), "--positions must be 1 to 99"),
    )

    since = checkpoint()
    start(flags)
    expect since.exit_codes() == [2]
    expect since.log_lines().any(line => line.ends_with(message))
  })
}

test "racks can be added, and the sets keep their labels" {
  with_server(() => {
    for i in 0..6 { _ = send("desk", "CHECKIN ann T{i}") }
    restart(:sigterm, settings(levels: 2))

    expect send("desk", "LAYOUT") == "OK 3 2 2"
    expect send("desk", "SHOW T2") == "OK T2 ann stored R02-L1-P01"
    expect send("desk", "CHECKIN ann T6") == "OK R01-L2-P01"
  })
}

test "only empty racks can be taken away" {
  with_server(() => {
    for i in 0..3 { _ = send("desk", "CHECKIN ann T{i}") }
    send_sigterm()
    since = checkpoint()
    start(settings(racks: 1))
    expect since.exit_codes() == [2]

    start(settings(racks: 2))
    reconnect_all()
    expect send("desk", "CHECKIN ann T3") == "OK R02-L1-P02"
    expect send("desk", "CHECKIN ann T4") == "ERR full"
  })
}

test "however a start fails, another build can then start on the data" {
  with_server(() => {
    for i in 0..3 { _ = send("desk", "CHECKIN ann T{i}") }
    send_sigterm()
    listen_at("another program", 7000)
    (flags, exit_code) = each(
      (settings(racks: 1), 2),
      (settings(racks: 0), 2),
      (settings(port: 7000), 1),
      (settings(racks: 4, port: 7000), 1),
    )

    since = checkpoint()
    start_build(each(0, 1), flags)
    start_build(2, settings())
    expect since.exit_codes() == [exit_code]

    reconnect_all()
    expect send("desk", "SHOW T2") == "OK T2 ann stored R02-L1-P01"
    expect send("desk", "LAYOUT") == "OK 3 1 2"
  })
}

test "a shutdown answers a change that has begun" {
  with_server(() => {
    set_disk_fault(:slow(1s))
    (reply, _) = tasks.all(
      () => send("desk", "CHECKIN ann T1"),
      () => {
        wait(100ms)
        send_sigterm()
      },
    )
    expect reply == "OK R01-L1-P01"
  })
}
