// These tests are about wrappers that have reached the end, and are waiting for the rest.
import unix { Watch }
import server/scenarios { run_command, wait }
import ./helpers { start_member, ticking, with_exact_time }
import ./model { Member }

with scenarios

type Pace = Int where 1 <= it <= 50

test "those that have finished aren't woken by the others' steps, and still leave promptly" (
  links: List<(Member, Member)>,
  pace: Pace,
  is_stopped: Bool,
) {
  set_time_limit(120s)
  with_exact_time(() => {
    // Nobody listens to the first, so the others finish after one step. It works for 2 s.
    _ = run_command("new cell {model.names.join(" ")}")
    members = model.declare(links.filter(link => link.0 != 0).map(((from, to)) => (from, to, 1)))
    wrappers = members.map(member => {
      options = member.links.map(link => "--to {link.to}=1ms").join(" ")
      work = if member.name == model.names[0] { List.filled(pace, 2s / pace) } else { [0s] }
      start_member(member.name, options, ticking(work))
    })

    wait(100ms)
    woken = Watch.read.calls.size
    wait(1800ms)
    expect Watch.read.calls.size == woken

    if is_stopped { wrappers[0].signal(:kill) } else { expect wrappers[0].wait_for_exit(1s) == 0 }
    wait(if is_stopped { 150ms } else { 30ms })
    for wrapper in wrappers[1..] {
      expect wrapper.wait_for_exit(0s) == if is_stopped { 1 } else { 0 }
    }
  })
}
