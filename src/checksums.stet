// Takes the checksum of a file on any device, one chunk at a time.
import cores
import sha256 { Sha256 }
import ./budget { Budget }
import ./listing { File }
import ./naming
import ./storage { Device, Problem, Source, Storage, holds }

pub data Checksum { size: Int, digest: naming.Digest }

// A file that has been read to its end on a source: a card's original, or a copy that's to be
// restored. Only `read_source_file` makes one.
pub type SourceFile {
  pub readonly source: Source,
  pub readonly file: File,
  pub readonly checksum: Checksum,
}

pub fn Checksum.of(hash: Sha256) -> Checksum {
  Checksum { size: hash.size(), digest: hash.digest() }
}

pub spec fn Checksum.is_of(self, contents: [u8]) -> Bool {
  @size == contents.size and @digest == sha256.sha256_of(contents)
}

// Every byte is hashed four times, which is more than one core can do for several cards.
pub fn extended(hash: Sha256, chunk: [u8], device: Device) -> Sha256 {
  claim if succeeds { result.is_after_add(hash, chunk) }

  cores.compute(() => {
    var longer = hash
    longer.add(chunk)
    longer
  }) else fail Problem { device, reason: :interrupted }
}

// Reads until the file ends, whatever size it should have, so that extra bytes are noticed too.
pub fn read_checksum(device: Device, path: Str, budget: Budget) -> Checksum {
  // It reads just that file, and only after it has been dropped from the system's memory.
  claim before storage.read(read_device, read_path, _, _, _) {
    read_device == device and read_path == path and storage.evict(device, path, _) returned _
  }

  // The checksum covers every byte of the file, once and in order.
  claim every contents: List<u8> {
    if succeeds and holds(device, path, contents) { result.is_of(contents) }
  }

  // A change between two reads would make that claim say nothing.
  claim never uses Storage except [Storage.evict, Storage.read]

  storage.evict(device, path, budget.patience)
  var hash = Sha256.new()
  spec var hashed: [u8] = []
  loop {
    invariant hash.has_input(hashed) and hash.size() == hashed.size
    invariant every contents: List<u8> {
      if holds(device, path, contents) { hashed.is_prefix_of(contents) }
    }

    chunk = storage.read(device, path, hash.size(), budget.chunk_size, budget)
    if chunk.is_empty() { return Checksum.of(hash) }
    hash = extended(hash, chunk, device)
    spec hashed = hashed + chunk
  }
}

pub fn read_source_file(source: Source, file: File, budget: Budget) -> SourceFile {
  // The checksum is that of this file on this source, which is as long as it was listed.
  claim if succeeds {
    result.source == source
      and result.file == file
      and result.checksum.size == file.size
      and read_checksum(:source(source), file.path, _) returned result.checksum
  }

  claim every contents: List<u8> {
    if succeeds and holds(:source(source), file.path, contents) { result.checksum.is_of(contents) }
  }

  checksum = read_checksum(:source(source), file.path, budget)
  if checksum.size != file.size { fail Problem { device: :source(source), reason: :changed } }
  SourceFile { source, file, checksum }
}

// Where a card's file is backed up, which is the same on both drives.
pub fn SourceFile.copy_path(self) -> Text { naming.copy_path(@file.path, @checksum.digest) }

// A picture keeps its name whatever its card's number or its file's time, and doesn't share it.
pub proof fn names_follow_path_and_contents(one: SourceFile, other: SourceFile) {
  claim if one.file.path == other.file.path and one.checksum == other.checksum {
    one.copy_path() == other.copy_path()
  }

  claim if one.checksum.digest[..16] != other.checksum.digest[..16] {
    one.copy_path() != other.copy_path()
  }
}
