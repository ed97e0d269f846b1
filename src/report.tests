import ./model { Member }

fn row(name: Str, status: Status, blame: [(Text, Duration)], busy: Duration = 0s) -> Row {
  Row {
    name,
    status,
    extent: Extent { steps: 12, reached: 2_500_000 },
    busy,
    blame: Map.of_pairs(blame),
  }
}

test "the report names whoever cost the others the most in all" {
  rows = [
    row("belt", :running, [("lift", 2s), ("Förderer", 2500ms)], busy: 1ms),
    row("lift", :died, [], busy: 3s),
    row("Förderer", :finished, [("lift", 1s)]),
    Row { name: "arm" },
  ]
  expect render(:unfinished, rows) == """
    The run is unfinished.

    controller  state     last step  steps    busy  waited  held others back
    belt        running    2.500000     12  0.001s  4.500s            0.000s
    lift        died       2.500000     12  3.000s  0.000s            3.000s
    Förderer    finished   2.500000     12  0.000s  1.000s            2.500s
    arm         absent            -      0  0.000s  0.000s            0.000s

    lift held the others back most: belt for 2.000s, Förderer for 1.000s.

    """
}

test "those who left a stopped run aren't said to have died" {
  text = render(:stopped("lift's wrapper died"), [row("belt", :died, [])])
  expect text.starts_with("The run was stopped: lift's wrapper died.\n")
  expect text.contains("belt        stopped") and text.ends_with("Nobody held the others back.\n")
}

test "nobody is named for a wait that's too short to show" {
  rows = [row("belt", :finished, [("lift", 499us)]), row("lift", :finished, [])]
  expect closing_sentence(rows) == "Nobody held the others back.\n"
}

test "whatever the waits, nobody cost the others more than the one that's named" (
  waits: List<(Member, Member, u8)>,
) {
  var rows = model.names.map(name => row(name, :finished, [])), costs = [0; 4]
  for (waiter, blamed, ms) in waits {
    rows[waiter].blame.get_or_insert(model.names[blamed], 0s) += Int(ms) * 1ms
    costs[blamed] += Int(ms)
  }

  most = costs.max() else 0
  if most > 0 {
    named = model.names.find(closing_sentence(rows).cut(' ').0) else panic("somebody is named")
    expect costs[named] == most
  }

  for at, line in table_of(:complete, rows).lines()[1..] {
    expect line.ends_with(" {costs[at] / 1000}.{(costs[at] % 1000).zero_pad(3)}s")
  }
}
