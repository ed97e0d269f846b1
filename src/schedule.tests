import random
import ./model { Member, SmallDelay }
import ./protocol { Step }
import ./virtual_time { max_time }

// Wrappers whose published steps are lists in memory.
type Cell {
  schedules: List<Schedule>,
  published: List<List<Step>>,
  followed: List<List<Size>>,  // how many of each member's steps each wrapper has recorded
}

fn Cell.new(network: Network, until: Time) -> Cell {
  count = network.names.size
  Cell {
    schedules: List.filled_by(count, me => Schedule(network, me, until)),
    published: List.filled(count, []),
    followed: List.filled(count, List<Size>.filled(count, 0)),
  }
}

// Lets a wrapper take one turn. Returns the member that it has to wait for, if it can't.
fn Cell.advance(edit self, me: Size, edit machine: model.Machine) -> Size? {
  turn = try @schedules[me].next()
  prompt = @schedules[me].prompt(turn)
  if turn.member == me {
    @published[me].push(Step { reply: machine.react(prompt), prompt })
  }

  step = @published[turn.member].get(@followed[me][turn.member]) else return turn.member
  expect step.prompt == prompt
  @schedules[me].record(turn, step.reply)
  @followed[me][turn.member] += 1
  none
}

test "however wrappers are scheduled, they take the steps that a central clock would" (
  links: List<(Member, Member, SmallDelay)>,
  enders: List<Member>,
  seed: u8,
  order: u64,
) {
  declarations = model.with_enders(model.declare(links), enders.first_items(each(0, 1, 4)))
  network = Network(declarations) catch _ { return }
  var cell = Cell(network, 20), rng = random.new(order)
  var machines = network.names.map(name => {
    model.machine_for(declarations.first_where(d => d.name == name) else panic("a member"), seed)
  })

  while cell.schedules.any(schedule => schedule.next() is not none) {
    me = rng.below(4)
    for _ in 0..rng.below(30) {
      blamed = cell.advance(me, edit machines[me]) else continue

      // The one that's blamed can take its step with nobody else moving, so there's no deadlock.
      while cell.published[blamed].size == cell.followed[me][blamed] {
        expect cell.schedules[blamed].next() is not none
        expect cell.advance(blamed, edit machines[blamed]) is none
      }
    }
  }

  expected = model.simulate_centrally(declarations, seed, 20)
  for member, name in network.names { expect cell.published[member] == expected[name] }
}

// The lift's schedule, where the lift and the belt can each affect the other after 3 microseconds.
fn lift_schedule() -> Schedule {
  Schedule(Network(model.declare([(0, 1, 3), (1, 0, 3)])), 0, max_time)
}

fn sending(to: Str, arrival: Time) -> Reply {
  Reply { actions: [:send(Message { to, arrival, text: "" })] }
}

test "a controller advances up to its neighbor's promise, but not to it" {
  var schedule = lift_schedule()
  schedule.record(Turn { member: 0, time: 0 }, Reply { closing: :wake(2) })
  schedule.record(Turn { member: 0, time: 2 }, Reply { closing: :wake(3) })
  expect schedule.next() == Turn { member: 1, time: 0 }
}

test "a quiet stretch takes no turns, however long it is" {
  var schedule = lift_schedule()
  schedule.record(Turn { member: 0, time: 0 }, Reply { closing: :wake(max_time) })
  schedule.record(Turn { member: 1, time: 0 }, Reply {})
  schedule.record(Turn { member: 0, time: max_time }, Reply {})
  expect schedule.next() is none
}

test "a reply that breaks a promise is refused" {
  var schedule = lift_schedule()
  turn = Turn { member: 0, time: 0 }
  expect schedule.record(turn, sending("belt", 2)) fails :too_soon(_, 3)
  expect schedule.record(
    turn,
    sending(each("arm", "lift", "nobody", "../no name", ""), 9),
  ) fails :not_a_neighbor(_)
  expect schedule.record(turn, Reply { closing: :wake(0) }) fails :wake_not_later(0)
  schedule.record(turn, sending("belt", 3))
}

// The lift's schedule, where there are no links and the belt may end the run.
fn schedule_with_ender() -> Schedule {
  Schedule(Network(model.with_enders(model.declare([]), [1])), 0, max_time)
}

test "a controller advances to the next step of one that may end the run, but not past it" {
  var schedule = schedule_with_ender()
  schedule.record(Turn { member: 0, time: 0 }, Reply { closing: :wake(5) })
  schedule.record(Turn { member: 1, time: 0 }, Reply { closing: :wake(5) })
  schedule.record(Turn { member: 0, time: 5 }, Reply { closing: :wake(6) })
  expect schedule.next() == Turn { member: 1, time: 5 }
}

test "a controller that can't get another step doesn't wait for one that may end the run" {
  var schedule = schedule_with_ender()
  schedule.record(Turn { member: 0, time: 0 }, Reply {})
  expect schedule.next() is none
}

test "one that may end the run still needs a link to send" {
  var schedule = schedule_with_ender()
  schedule.record(Turn { member: 0, time: 0 }, Reply { closing: :wake(5) })
  expect schedule.record(Turn { member: 1, time: 0 }, sending("lift", 9)) fails :not_a_neighbor(_)
}

test "an end keeps the steps at its own time, and calls off the later ones" {
  var schedule = schedule_with_ender()
  (time, offset) = (each(5, max_time - 1), each(0, 1))
  schedule.record(Turn { member: 0, time: 0 }, Reply { closing: :wake(time + offset) })
  schedule.record(Turn { member: 1, time: 0 }, Reply { closing: :wake(time) })
  if offset == 0 {
    schedule.record(Turn { member: 0, time }, Reply { closing: :wake(time + 1) })
  }

  schedule.record(Turn { member: 1, time }, Reply { closing: :end })
  expect schedule.next() is none
}

test "one member's permission to end the run isn't another's" {
  var schedule = schedule_with_ender()
  expect schedule.record(Turn { member: 0, time: 0 }, Reply { closing: :end }) fails :may_not_end
}
