import io
import system { FakeDisk }
import ./plan { Plan }
import ./virtual_time { max_time }

with Fs, Disk, FileInfo, FileControl = FakeDisk.new()

const belt_joined = `{"name":"belt","links":[{"to":"lift","delay":5}]}` + "\n"
const belt_steps = "time 0\ngo\nsend lift 7 box\nidle\n"
const lift_joined = `{"name":"lift","links":[]}` + "\n"

const lift_steps: List<Text> = [
  "time 0\ngo\nidle\n",
  "time 7\nfrom belt box\ngo\nwake 20\n",
  "time 20\ngo\nlog up\nidle\n",
]

fn set_up(belt: Str, lift: Str) {
  folder.create("cell", Plan { names: ["belt", "lift"], until: 100 })
  io.save("cell/belt.journal", belt_joined + belt)
  io.save("cell/lift.journal", lift_joined + lift)
}

fn open_lift(until: Time = max_time) -> Record { open(folder.open_to_read("cell"), "lift", until) }

fn read_all(take record: Record) -> List<Text> {
  var steps = List<Text>()
  for _ in 0..record.step_count {
    step = record.next_step()
    steps.push(step.prompt.lines() + step.reply.lines())
  }

  steps
}

fn expect_damage(name: Str, until: Time = max_time) {
  expect open_lift(until) fails journal.Damaged(e) and e.file == "cell/{name}.journal"
}

test "a record has the steps up to the time that's asked for" {
  set_up(belt_steps, lift_steps.join("busy 3\n"))
  (until, count) = each((0, 1), (6, 1), (7, 2), (19, 2), (20, 3), (max_time, 3))
  expect read_all(open_lift(until)) == lift_steps[..count]
}

test "what's added after a record is opened isn't in it" {
  set_up(belt_steps, lift_steps[0])
  record = open_lift()
  io.append_lines("cell/lift.journal", lift_steps[1])
  expect read_all(record) == lift_steps[..1]
}

test "a step that no wrapper would have written is damage, unless it's left out" {
  forged = each(
    "Hallo\n",
    "time 20\ngo\nHallo\n",
    "time 7\nfrom belt box\ngo\nidle\n",
    "time 19\ngo\nidle\n",
    "time 21\nfrom belt box\ngo\nidle\n",
    "time 20\ngo\nwake 20\n",
    "time 20\ngo\nsend belt 30 clear\nidle\n",
    "time 20\ngo\nwake 101\ntime 101\ngo\nidle\n",
  )

  set_up(belt_steps, lift_steps[..2].join("") + forged)
  expect_damage("lift")
  expect read_all(open_lift(7)) == lift_steps[..2]
}

test "only the time is needed of the first step that's left out" {
  set_up(belt_steps, lift_steps[0] + "time 7\nHallo\n")
  expect read_all(open_lift(6)) == lift_steps[..1]
}
