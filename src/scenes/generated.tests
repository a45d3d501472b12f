// Generated requests and restarts, whose replies are compared with the model's.
import sim
import server/scenarios { checkpoint, move_clock, start }
import ../model { Model, Setup }
import ../steps { Jobs, Step }
import ./helpers { Stop, reconnect_all, restart, send, settings, stop, with_server, without_times }

with scenarios

// The model's clock moves by whole hours, so the settling time is half an hour short, to keep the
// time that requests take from making a difference.
fn flags_for(setup: Setup) -> List<Text> {
  settings(setup.racks, setup.levels, setup.positions)
    + ["--settle={max(60 * setup.settle_hours - 30, 0)}m"]
}

// What the server should hold, and the jobs that it has given out.
type Mirror { plain: Model = model.new(), jobs: Jobs = steps.no_jobs() }

fn Mirror.send(edit self, device: Str, request: Str) {
  reply = send(device, request)
  expect without_times(reply) == without_times(@plain.respond(device, request))
  @jobs.note(device, reply)
}

fn Mirror.restart(edit self, setup: Setup) {
  stop(Stop.all[Sim.below(Stop.all.size)])
  since = checkpoint()
  start(flags_for(setup))
  if @plain.restart(setup) {
    expect since.exit_codes() == []
  } else {
    expect since.exit_codes() == [2]
    start(flags_for(@plain.setup))
  }

  reconnect_all()
}

type Steps = List<Step> where it.size <= 24

test "the server agrees with the model, through crashes and changes of layout" (
  starts_with_swaps: Bool,
  plan: Steps,
) {
  with_server(() => {
    restart(:sigterm, flags_for(Setup {}))
    var mirror = Mirror {}
    for (device, request) in model.spring() { mirror.send(device, request) }
    if starts_with_swaps {
      for (device, request) in model.swaps() { mirror.send(device, request) }
    }

    for step in plan {
      match step {
        :move_clock(hours) => {
          move_clock(1h * hours)
          mirror.plain.now += 1h * hours
        }
        :restart(setup) => mirror.restart(setup)
        else => if mirror.jobs.request_for(step) is some((device, request)) {
          mirror.send(device, request)
        }
      }
    }

    mirror.restart(mirror.plain.setup)
    for request in model.look_ups() { mirror.send("desk", request) }
  })
}
