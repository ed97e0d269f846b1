// These tests run the real main on a simulated machine.
import server/scenarios { CommandResult, main_host, read_file, run_command, start_command }
import ./helpers { idle, with_tool }

with scenarios

test "new saves the plan, and won't reuse a folder" {
  with_tool(() => {
    expect run_command("new cell --until 1.5s lift gripper") == CommandResult {}
    expect read_file("cell/plan.json") == `{"names":["lift","gripper"],"until":1500000}` + "\n"
    expect run_command("new cell lift")
      == CommandResult { exit_code: 2, stderr: "instep: cell isn't empty\n" }
  })
}

test "new refuses bad names and times" {
  with_tool(() => {
    arguments = each("", "lift lift", "a/b", "lift --until=-1s", "lift --until 1.5us")
    expect run_command("new cell {arguments}").exit_code == 2
    expect read_file("cell/plan.json") is none
  })
}

test "a name may have 200 bytes, and no more" {
  with_tool(() => {
    name = "ä".repeat(100)
    refusal = run_command("new cell a{name}")
    expect refusal.exit_code == 2 and refusal.stderr.contains("200")
    main_host().edit_disk(disk => { expect not disk.is_folder("cell") })

    Exec.register("plc", idle())
    expect run_command("new cell {name}") == CommandResult {}
    expect run_command("run cell {name} -- plc") == CommandResult {}
  })
}

test "any name that new accepts can take part in its run" {
  with_tool(() => {
    Exec.register("plc", idle())
    letter = each("a", "ä", "語", "𐐀")
    size = each(4, 199, 200, 201, 247, 248, 251, 256, 5000)
    name = letter.repeat(size / letter.size) + "1".repeat(size % letter.size)
    outcome = run_command("new cell {each("{name} lift", "lift {name}")}")
    expect outcome.exit_code == if size <= 200 { 0 } else { 2 }
    if outcome.exit_code == 0 {
      wrappers = [name, "lift"].map(member => start_command("run cell {member} -- plc"))
      for wrapper in wrappers { expect wrapper.wait_for_exit(1m) == 0 }
    } else {
      main_host().edit_disk(disk => { expect not disk.is_folder("cell") })
    }
  })
}

test "a run that nobody has joined is unfinished" {
  with_tool(() => {
    _ = run_command("new c a b")
    expect run_command("trace c") == CommandResult { stdout: "unfinished\n" }
    stdout = """
      The run is unfinished.

      controller  state   last step  steps    busy  waited  held others back
      a           absent          -      0  0.000s  0.000s            0.000s
      b           absent          -      0  0.000s  0.000s            0.000s

      Nobody held the others back.

      """
    expect run_command("report c") == CommandResult { stdout }
  })
}

test "a refused wrapper can be launched again" {
  with_tool(() => {
    Exec.register("plc", idle())
    _ = run_command("new c a b")
    b = start_command("run c b -- plc")
    expect run_command("run c a --to b=0s --to b=1s -- plc")
      == CommandResult { exit_code: 2, stderr: "instep: the delay to b is declared twice\n" }
    expect run_command("run c a -- plc") == CommandResult {}
    expect b.wait_for_exit(1m) == 0
  })
}
