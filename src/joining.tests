import clock { FakeRandom }
import io
import system { FakeDisk }
import ./network { Link }
import ./plan { Plan }

with Fs, Disk, FileInfo, FileControl = FakeDisk.new(), Random = FakeRandom.new()

fn new_cell() -> Folder {
  folder.create("cell", Plan { names: ["belt", "lift"], until: 100 })
  folder.open("cell")
}

fn belt() -> Declaration {
  Declaration { name: "belt", links: [Link { to: "lift", delay: 5 }] }
}

fn belt_reader(cell: Folder) -> journal.Reader {
  (declaration, reader) = open_journal(cell, "belt") else panic("the belt has joined")
  expect declaration == belt()
  reader
}

test "a member joins once, and is alive until its writer is gone" {
  cell = new_cell()
  expect open_journal(cell, "belt") is none
  writer = join(cell, belt())
  reader = belt_reader(cell)
  expect join(cell, belt()) fails Unusable(e) and e.why == "belt has already joined this run"
  expect io.list_names("cell") == ["belt.journal", "plan.json"]
  expect not reader.is_abandoned()
  _ = take writer
  expect reader.is_abandoned() and belt_reader(cell).is_abandoned()
}

test "a declaration has to fit the plan" {
  cell = new_cell()
  declaration = each(
    Declaration { name: "arm", links: [] },
    Declaration { name: "belt", links: [Link { to: "arm", delay: 1 }] },
    Declaration { name: "belt", links: belt().links + belt().links },
  )
  expect join(cell, declaration) fails Unusable(_)
  expect io.list_names("cell") == ["plan.json"]
}
