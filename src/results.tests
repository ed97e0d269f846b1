import exec { Script }
import server/scenarios { read_file, run_command, write_file }
import ./main

with scenarios

fn with_controllers(scene: fn()) {
  scenarios.run(main.main, autostart: false, () => {
    Exec.register("ready", Script { steps: [:stdout("log ready\nidle\n"), :read_to_end] })
    scene()
  })
}

test "a trace and a report that were saved early are replaced" {
  with_controllers(() => {
    _ = run_command("new cell lift")
    for command in ["trace", "report"] {
      write_file("cell/{command}.txt", run_command("{command} cell").stdout)
    }

    expect run_command("run cell lift -- ready").exit_code == 0
    expect read_file("cell/trace.txt") == "0.000000 lift: ready\n"
    expect (read_file("cell/report.txt") else "").starts_with("The run is complete.")
  })
}
