// These tests run the real main on a simulated machine.
import server/scenarios {
  CommandResult, main_host, read_file, run_command, start_command, write_file,
}
import ./helpers { idle, with_tool }

test "new saves the plan, and won't reuse a folder" with scenarios {
  with_tool(() => {
    expect run_command("new cell --until 1.5s lift gripper") == CommandResult {}
    expect read_file("cell/plan.json") == `{"names":["lift","gripper"],"until":1500000}` + "\n"
    expect run_command("new cell lift")
      == CommandResult { exit_code: 2, stderr: "instep: cell isn't empty\n" }
  })
}

test "new refuses bad names and times" with scenarios {
  with_tool(() => {
    arguments = each("", "lift lift", "a/b", "lift --until=-1s", "lift --until 1.5us")
    expect run_command("new cell {arguments}").exit_code == 2
    expect read_file("cell/plan.json") is none
  })
}

test "a name may have 200 bytes, and no more" with scenarios {
  with_tool(() => {
    name = "ä".repeat(100)
    refusal = run_command("new cell a{name}")
    expect refusal.exit_code == 2 and refusal.stderr.contains("200")
    main_host().edit_disk(disk => { expect not disk.is_folder("cell") })

    Exec.register("plc", idle())
    expect run_command("new cell {name}") == CommandResult {}
    expect run_command("run cell {name} -- plc") == CommandResult {}
  })
}

test "any name that new accepts can take part in its run" with scenarios {
  with_tool(() => {
    Exec.register("plc", idle())
    letter = each("a", "ä", "語", "𐐀")
    size = each(4, 199, 200, 201, 247, 248, 251, 256, 5000)
    name = letter.repeat(size / letter.size) + "1".repeat(size % letter.size)
    outcome = run_command("new cell {each("{name} lift", "lift {name}")}")
    expect outcome.exit_code == if size <= 200 { 0 } else { 2 }
    if outcome.exit_code == 0 {
      wrappers = [name, "lift"].map(member => start_command("run cell {member} -- plc"))
      for wrapper in wrappers { expect wrapper.wait_for_exit(1m) == 0 }
    } else {
      main_host().edit_disk(disk => { expect not disk.is_folder("cell") })
    }
  })
}

test "a run that an older build set up with a longer name still works" with scenarios {
  with_tool(() => {
    Exec.register("plc", idle())
    name = "a".repeat(240)
    write_file("cell/plan.json", `{"names":["NAME"],"until":0}`.replace("NAME", name))
    expect run_command("run cell {name} -- plc") == CommandResult {}
  })
}
