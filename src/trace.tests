// These tests run `instep trace` on the journals of a run that isn't over.
import json
import sim
import server/scenarios { main_host, run_command, write_file }
import ./main
import ./model

fn with_tool(scene: fn()) { scenarios.run(main.main, autostart: false, scene) }

fn join_all(members: [Declaration]) {
  expect run_command("new cell {model.names.join(" ")}").exit_code == 0
  for member in members {
    write_file("cell/{member.name}.journal", json.encode(member) + "\n")
  }
}

fn add_to_journal(name: Str, text: Str) {
  main_host().edit_disk(disk => disk.files.get_or_insert("cell/{name}.journal", []).extend(text))
}

test "a message that passes while the trace is printed isn't received without being sent"
    with scenarios {
  run_as_written()
  with_tool(() => {
    join_all(model.declare([(0, 1, 0)]))
    operation = each(1..=100)
    (result, pause) = sim.pause_at_file_operation(
      operation,
      1m,
      () => run_command("trace cell"),
      _ => {
        add_to_journal("lift", "time 0\ngo\nsend belt 0 clear\nidle\n")
        add_to_journal("belt", "time 0\nfrom lift clear\ngo\nidle\n")
      },
    )

    if operation == 100 { expect pause is none }  // So no operation was left out.
    whole = "0.000000 lift -> belt (due 0.000000): clear\n0.000000 belt <- lift: clear\n"
    expect result.stdout.strip_suffix("unfinished\n") is some(steps) and whole.starts_with(steps)
  })
}
