import clock { FakeRandom }
import system { FakeDisk }
import ./network { Link }

with Fs, Disk, FileInfo, FileControl = FakeDisk.new(), Random = FakeRandom.new()

fn new_cell() -> Folder {
  create("cell", Plan { names: ["belt", "lift"], until: 100 })
  open("cell")
}

fn belt() -> Declaration {
  Declaration { name: "belt", links: [Link { to: "lift", delay: 5 }] }
}

fn belt_reader(cell: Folder) -> journal.Reader {
  (declaration, reader) = cell.open_journal("belt") else panic("the belt has joined")
  expect declaration == belt()
  reader
}

test "a member joins once, and is alive until its writer is gone" {
  cell = new_cell()
  expect cell.open_journal("belt") is none
  writer = cell.join(belt())
  reader = belt_reader(cell)
  expect cell.join(belt()) fails Unusable(e) and e.why == "belt has already joined this run"
  expect io.list_names("cell") == ["belt.journal", "plan.json"]
  expect not reader.is_abandoned()
  _ = take writer
  expect reader.is_abandoned() and belt_reader(cell).is_abandoned()
}

test "a declaration has to fit the plan" {
  cell = new_cell()
  declaration = each(
    Declaration { name: "arm", links: [] },
    Declaration { name: "belt", links: [Link { to: "arm", delay: 1 }] },
    Declaration { name: "belt", links: belt().links + belt().links },
  )
  expect cell.join(declaration) fails Unusable(_)
  expect io.list_names("cell") == ["plan.json"]
}
