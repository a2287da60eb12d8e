// The file that a farm is kept in.
import io
import ./farm { Farm }
import ./saved

// Another program has saved something else there since this one read it.
pub data ChangedElsewhere {}

pub ChangedElsewhere is Shown {
  fn text(self) -> LogLine { "another program has changed the file" }
}

pub type FarmFile {
  path: Path,
  // What this program has read or written there. A save that failed may still have gone through,
  // so after one there's more than one possibility.
  possible_contents: List<Frozen<List<u8>>>,
}

// Returns none for the farm if there's no file yet.
pub fn open(take path: Path) -> (FarmFile, Farm?) {
  contents = io.read(path) catch io.Error { reason: :missing, .. } {
    return (FarmFile { path, possible_contents: [] }, none)
  }

  farm = saved.decode(contents)
  (FarmFile { path, possible_contents: [Frozen.of(contents)] }, farm)
}

// Replaces the file whole, unless that would lose someone else's work.
pub fn FarmFile.save(edit self, farm: Farm) {
  contents = Frozen.of(saved.encode(farm).into_bytes())
  @possible_contents.push_unique(contents)
  possible = @possible_contents
  io.update(@path, found => {
    if found is some(bytes) and not possible.any(ours => ours.value == bytes) {
      fail ChangedElsewhere {}
    }

    contents.value
  })

  @possible_contents = [contents]
}
