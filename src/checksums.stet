// Takes the checksum of a file on a card or a drive, one chunk at a time.
import cores
import sha256 { Sha256 }
import ./budget { Budget }
import ./listing { File }
import ./naming
import ./storage { Card, Device, Problem }

pub data Checksum { size: Int, digest: naming.Digest }

// A file that has been read to its end on its card. Only `read_original` makes one.
pub type Original {
  pub readonly card: Card,
  pub readonly file: File,
  pub readonly checksum: Checksum,
}

pub fn Checksum.of(hash: Sha256) -> Checksum {
  Checksum { size: hash.size(), digest: hash.digest() }
}

// Every byte is hashed four times, which is more than one core can do for several cards.
pub fn extended(hash: Sha256, chunk: [u8], device: Device) -> Sha256 {
  cores.compute(() => {
    var longer = hash
    longer.add(chunk)
    longer
  }) else fail Problem { device, reason: :interrupted }
}

// Reads until the file ends, whatever size it should have, so that extra bytes are noticed too.
pub fn read_checksum(device: Device, path: Str, budget: Budget) -> Checksum {
  // It reads just that file, and only after it has been dropped from the system's memory.
  claim before storage.read(read_device, read_path, _, _, _) {
    read_device == device and read_path == path and storage.evict(device, path, _) returned _
  }

  storage.evict(device, path, budget.patience)
  var hash = Sha256.new()
  loop {
    chunk = storage.read(device, path, hash.size(), budget.chunk_size, budget.patience)
    if chunk.is_empty() { return Checksum.of(hash) }
    hash = extended(hash, chunk, device)
  }
}

pub fn read_original(card: Card, file: File, budget: Budget) -> Original {
  checksum = read_checksum(:card(card), file.path, budget)
  if checksum.size != file.size { fail Problem { device: :card(card), reason: :changed } }
  Original { card, file, checksum }
}

// Where its copy belongs, which is the same on both drives.
pub fn Original.copy_path(self) -> Text {
  // The card's number and the file's time, which may differ in a rerun, play no part.
  claim result == naming.copy_path(@file.path, @checksum.digest)

  naming.copy_path(@file.path, @checksum.digest)
}
