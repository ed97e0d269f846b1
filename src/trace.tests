// These tests run `instep trace` on whole runs, and on the journals of runs that aren't over.
import exec { Script }
import json
import sim
import server/scenarios { read_file, run_command, start_command, wait, write_file }
import ./helpers { add_to_journal, lines_of, replying, start_member, with_tool }
import ./model { Member, SmallDelay }

with scenarios

fn join_all(members: [Declaration]) {
  expect run_command("new cell {model.names.join(" ")}").exit_code == 0
  for member in members {
    write_file("cell/{member.name}.journal", json.encode(member) + "\n")
  }
}

test "a message that passes while the trace is printed isn't received without being sent" {
  run_as_written()
  with_tool(() => {
    join_all(model.declare([(0, 1, 0)]))
    operation = each(1..=100)
    (result, pause) = sim.pause_at_file_operation(
      operation,
      1m,
      () => run_command("trace cell"),
      _ => {
        add_to_journal("lift", "time 0\ngo\nsend belt 0 clear\nidle\n")
        add_to_journal("belt", "time 0\nfrom lift clear\ngo\nidle\n")
      },
    )

    if operation == 100 { expect pause is none }  // So no operation was left out.
    whole = "0.000000 lift -> belt (due 0.000000): clear\n0.000000 belt <- lift: clear\n"
    expect result.stdout.strip_suffix("unfinished\n") is some(steps) and whole.starts_with(steps)
  })
}

// Takes away each step that got a message which no step sent, and those that follow it.
fn without_uncaused(take steps: Map<Text, List<Step>>) -> Map<Text, List<Step>> {
  for name in model.names {
    uncaused = steps[name].find_where(step => {
      step.prompt.inbox != model.arrivals(steps, name, step.prompt.time)
    })

    steps[name] = copy steps[name][..uncaused else continue]
    return without_uncaused(steps)
  }

  steps
}

test "wherever each journal ends, the trace has just the steps whose causes it has" (
  links: List<(Member, Member, SmallDelay)>,
  seed: u8,
  lengths: [u8; 4],
) {
  with_tool(() => {
    members = model.loopless(links)
    join_all(members)
    var steps = model.simulate_centrally(members, seed, 8)
    for at, name in model.names {
      steps[name] = copy steps[name].first_items(lengths[at] % 10)
      add_to_journal(name, lines_of(steps[name]))
    }

    order = model.order(members)
    expected = model.trace_of(without_uncaused(steps), 8, order.map(name => name[..]))
    expect run_command("trace cell").stdout == expected + "unfinished\n"
  })
}

test "the trace of a run that didn't end says so" {
  with_tool(() => {
    Exec.register("plc", Script { code: 3, steps: [:stdout("log on\nwake 5\n"), :sleep(5s)] })
    _ = run_command("new cell belt")
    belt = start_command("run cell belt -- plc")
    wait(2s)
    expect run_command("trace cell").stdout == "0.000000 belt: on\nunfinished\n"
    expect belt.wait_for_exit(1m) == 1
    expected = "0.000000 belt: on\nstopped: belt's controller exited with code 3\n"
    expect read_file("cell/trace.txt") == expected and run_command("trace cell").stdout == expected
  })
}

test "a message and a note may be empty" {
  with_tool(() => {
    _ = run_command("new cell a")
    wrapper = start_member("a", "--to a=5us", replying("send a 5\nidle\nlog\nidle\n"))
    expect wrapper.wait_for_exit(1m) == 0
    expect read_file("cell/trace.txt")
      == "0.000000 a -> a (due 0.000005): \n0.000005 a <- a: \n0.000005 a: \n"
  })
}
