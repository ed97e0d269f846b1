// Other tests of the older formats are beside today's, whose helpers they share: stalls without a
// name in chain.tests, marks without a count in damage.tests, and receipts in results.tests.
import server/scenarios { CommandResult, run_command, write_file }
import ./helpers { idle, with_exact_time, with_tool }
import ./timesheet { Totals }

with scenarios

test "a plan with a name of over 200 bytes still works" {
  with_tool(() => {
    Exec.register("plc", idle())
    name = "a".repeat(240)
    write_file("cell/plan.json", `{"names":["NAME"],"until":0}`.replace("NAME", name))
    expect run_command("run cell {name} -- plc") == CommandResult {}
  })
}

test "a run with empty marks and no stalls is reported as it was" {
  with_exact_time(() => {
    _ = run_command("new cell a b")
    for name in ["a", "b"] {
      times = if name == "a" { "waited b 7000" } else { "busy 9000" }
      declaration = `{"name":"NAME","links":[]}`.replace("NAME", name)
      write_file("cell/{name}.journal", "{declaration}\n{times}\ntime 0\ngo\nidle\n")
      write_file("cell/{name}.done", "")
    }

    report = run_command("report cell").stdout
    expect report.starts_with("The run is complete.")
    expect report.ends_with("b held the others back most: a for 0.007s.\n")
  })
}

test "an excused line moves a wait that was already written" {
  var totals = Totals {}
  for line in "waited belt 7\nbusy 9\nexcused belt 3\nwaited lift 3\nbusy 5\nbusy 1".lines() {
    totals.add(timesheet.parse_line(line) else panic("it gives a time"))
  }

  expect totals.busy == 15us and totals.waits == Map.of_pairs([("belt", 4us), ("lift", 3us)])
}
