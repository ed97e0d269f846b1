type Member = Int where 0 <= it < 4
type SmallDelay = Int where 0 <= it <= 3

const letters: List<Name> = ["a", "b", "c", "d"]

fn declare(links: [(Member, Member, SmallDelay)]) -> List<Declaration> {
  var declarations = letters.map(name => Declaration { name, links: [] })
  for (from, to, delay) in links {
    if declarations[from].delay_to(letters[to]) is none {
      declarations[from].links.push(Link { to: letters[to], delay })
    }
  }

  declarations
}

// The quickest way from one member to another over 1 to `hops` links, found by trying them all.
fn quickest(declarations: [Declaration], from: Str, to: Str, hops: Int) -> Int {
  if hops == 0 { return beyond }
  var best = beyond
  for link in declarations[letters.find(from) else panic("no such letter")].links {
    rest = if link.to == to { 0 } else { quickest(declarations, link.to, to, hops - 1) }
    best = min(best, link.delay + rest)
  }

  best
}

test "a network is refused just when it has a loop with no delay, and the loop is named" (
  links: List<(Member, Member, SmallDelay)>,
) {
  declarations = declare(links)
  has_loop = letters.any(name => quickest(declarations, name, name, 4) == 0)
  _ = Network(declarations) catch e {
    expect has_loop and not e.names.is_empty() and Set.of(e.names).size == e.names.size
    for at, name in e.names {
      expect quickest(declarations, name, e.names[(at + 1) % e.names.size], 1) == 0
    }

    return
  }

  expect not has_loop
}

test "a lead is the quickest of all the ways" (
  links: List<(Member, Member, SmallDelay)>,
  target: Member,
) {
  declarations = declare(links)
  network = Network(declarations) catch _ { return }
  expect network.names.sorted() == letters
  for from, lead in network.leads_to(target) {
    way = quickest(declarations, network.names[from], network.names[target], 4)
    expect lead == if from == target { 0 } else { way }
  }
}

test "a member that only hangs off a loop isn't named as part of it" {
  declarations = declare([(1, 0, 0), (1, 2, 0), (2, 3, 0), (3, 1, 0)])
  expect Network(declarations) fails e and e.names == ["b", "c", "d"]
}

test "members keep their order, except where a link has no delay" {
  expect Network(declare([(2, 0, 0), (3, 1, 1)])).names == ["b", "c", "a", "d"]
}

test "the longest delays don't overflow" {
  ring = List.filled_by(4, at => Declaration {
    name: letters[at],
    links: [Link { to: letters[(at + 1) % 4], delay: max_time }],
  })

  expect Network(ring).leads_to(3) == [beyond, beyond, max_time, 0]
}
