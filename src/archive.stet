// Finds a shoot's records and copies on the drives that it's restored from. It only reads them.
import ./budget { Budget }
import ./checksums { SourceFile }
import ./listing { File }
import ./naming { Shoot }
import ./records { Entry, Reader, Record }
import ./storage { Device, Patience, Problem, Source }

// The tag of each card that any of the drives records for this shoot, in order.
pub fn list_tags(sources: Size, shoot: Shoot, patience: Patience) -> List<Text> {
  folder = naming.records_folder(shoot)
  var tags = Set<Text>()
  for source in 0..sources {
    if storage.look_up(:source(source), folder, patience) is none { continue }
    for name in storage.list(:source(source), folder, patience) {
      if naming.tag_of_record(name) is some(tag) { tags.add(tag) }
    }
  }

  tags.keys().sorted()
}

// It's read twice, so that nothing is kept of a damaged one, however large that has become.
pub fn read_record(source: Source, shoot: Shoot, tag: Str, budget: Budget) -> Record {
  claim if succeeds { result.shoot == shoot and result.tag() == tag }

  device = Device.source(source)
  path = naming.record_path(shoot, tag)
  checksum = read_stored(source, path, budget).checksum
  bad = Problem { device, reason: :bad_copy }
  if naming.tag_of(checksum.digest) != tag { fail bad }

  var reader = Reader.new(), at = 0
  while at < checksum.size {
    chunk = storage.read(device, path, at, budget.chunk_size, budget)
    if chunk.is_empty() or not reader.add(chunk) { fail bad }
    at += chunk.size
  }

  reader.finish(shoot, checksum) else fail bad
}

// Fails unless this drive has a copy that matches the entry.
pub fn read_copy(source: Source, entry: Entry, budget: Budget) -> SourceFile {
  stored = read_stored(source, entry.copy_path(), budget)
  if stored.checksum.digest != entry.digest {
    fail Problem { device: :source(source), reason: :bad_copy }
  }

  stored
}

fn read_stored(source: Source, path: Str, budget: Budget) -> SourceFile {
  found = storage.look_up(:source(source), path, budget.patience) catch problem {
    if not problem.is_blocked() { fail problem }
    none
  }

  some(:file(size, times)) = found else fail Problem { device: :source(source), reason: :no_copy }
  checksums.read_source_file(source, File { path, size, times }, budget)
}
