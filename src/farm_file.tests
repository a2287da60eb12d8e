import sim
import system { FakeDisk, FakeLog }
import tasks
import ./helpers { box, fenced }

with Fs, Disk, FileInfo, FileControl = FakeDisk.new(), Log = FakeLog.new()

// Farms of different widths, which stand for the versions of one that's being drawn.
fn version(number: Int) -> Farm { fenced([box(0, 0, 10 * number, 10)]) }

fn on_disk() -> Farm? { open("farm.json").1 }

test "a failing disk leaves a whole farm, and doesn't stop a later save" {
  var file = open("farm.json").0
  file.save(version(1))
  simulate(() => {
    for number in 2..=3 {
      file.save(version(number)) catch io.Error(_) {}
    }
  })

  expect [1, 2, 3].any(number => on_disk() == version(number))
  file.save(version(4))
  Disk.restart(Sim.below(9))
  expect on_disk() == version(4)
}

// Returns whether the save went through.
fn try_save(file: FarmFile, farm: Farm) -> Bool {
  var own = copy file
  own.save(farm) catch ChangedElsewhere(_) { return false }
  true
}

test "of two programs that save at once, just one does, and the other is told" {
  file = open("farm.json").0
  results = tasks.map([1, 2], number => try_save(file, version(number)))
  expect results.count(is_saved => is_saved) == 1
  expect on_disk() == version(if results[0] { 1 } else { 2 })
}
