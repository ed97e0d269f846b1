// These tests move, empty or clear a run's folder, and use it again.
import exec { Script }
import io
import sim
import server/scenarios { read_file, remove_file, run_command, start_command, wait, write_file }
import ./helpers { all_files, has_file, idle, wait_until_joined }
import ./machines { with_factory }

with scenarios

test "a wrapper that's left over from an emptied folder leaves the next run alone" {
  with_factory(() => {
    Exec.register("old", Script { steps: [:sleep(2s), :stdout("log old\nidle\n")] })
    Exec.register("new", Script { steps: [:sleep(4s), :stdout("log new\nidle\n")] })
    _ = run_command("new cell belt")
    leftover = start_command("run cell belt -- old")
    wait(1s)
    leftover.signal(:stop)
    for path in all_files().keys() { remove_file(path) }
    expect run_command("new cell belt").exit_code == 0
    belt = start_command("run cell belt -- new")
    leftover.signal(:cont)

    exit_codes = [belt, leftover].map(wrapper => wrapper.wait_for_exit(1m))
    expect read_file("cell/trace.txt") == "0.000000 belt: new\n"
    expect exit_codes[0] == 0 and exit_codes[1] == 1
  })
}

test "whenever its folder is set up again, a wrapper adds nothing to it" {
  run_as_written()
  with_factory(() => {
    Exec.register("plc", Script { ..idle(), code: each(0, 3) })
    _ = run_command("new cell belt")
    plan = read_file("cell/plan.json") else panic("it has been set up")
    operation = each(1..=250)
    (exit_code, was_left_over) = sim.pause_at_file_operation(
      operation,
      1m,
      () => start_command("run cell belt -- plc").wait_for_exit(10s),
      _ => {
        // Until it has made a file, it may as well join the new run.
        has_begun = all_files().size > 1
        for path in all_files().keys() { remove_file(path) }
        write_file("cell/plan.json", plan)
        has_begun
      },
    )

    if operation == 250 { expect was_left_over is none }  // So no operation was left out.
    expect exit_code is not none
    if was_left_over == true { expect all_files().keys() == ["cell/plan.json"] }
  })
}

test "whenever the folder is moved or emptied, that's the reason, and no member is blamed" {
  run_as_written()
  set_time_limit(120s)
  with_factory(() => {
    // The belt waits for the lift to join, for its first step, and then for it to finish.
    Exec.register("quick", idle())
    Exec.register("slow", Script { steps: [:sleep(50ms), :stdout("idle\n"), :sleep(1h)] })
    _ = run_command("new cell belt lift")
    belt = start_command("run cell belt -- quick")
    wait_until_joined("belt")
    (is_moved, operation) = (each(true, false), each(1..=300))
    (lift, had_finished) = sim.pause_at_file_operation(
      operation,
      1m,
      () => run_command("run cell lift --to belt=0s -- slow"),
      _ => {
        had_finished = has_file("belt.done")
        if is_moved {
          io.rename("cell", "other")
        } else {
          for path in all_files().keys() { remove_file(path) }
        }

        had_finished
      },
    )

    if operation == 300 { expect had_finished == true }  // So no kind of wait was left out.
    reason = if is_moved { "cell was moved or removed" } else { "cell was removed or emptied" }
    expect belt.wait_for_exit(1m) == 1
    expect belt.stderr().lines().first() == "instep: the run was stopped: {reason}"

    // If the lift hadn't joined yet, it's refused.
    expect lift.exit_code == 2 or lift.stderr.lines().first() == belt.stderr().lines().first()
  })
}
