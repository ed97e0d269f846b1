import clock { FakeRandom }
import io
import system { FakeDisk }
import ./plan { Plan }

with Fs, Disk, FileInfo, FileControl = FakeDisk.new(), Random = FakeRandom.new()

test "the first reason for a stop is the one that everyone gets" {
  folder.create("cell", Plan { names: ["belt", "lift"], until: 100 })
  cell = folder.open("cell")
  expect first_reason(cell) is none
  expect stop(cell, "belt's controller exited") == "belt's controller exited"
  expect stop(cell, "belt's wrapper died") == "belt's controller exited"
  expect outcome(cell, done.read_marks(cell)) == :stopped("belt's controller exited")
  expect io.list_names("cell") == ["plan.json", "stopped"]
}
