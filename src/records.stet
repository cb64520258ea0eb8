// A card's record: the path and checksum of each of its files, as `sha256sum` prints them.
import codec
import sha256
import system
import ./checksums { Checksum }
import ./naming { Digest, Shoot }

pub data Entry { path: Text, digest: Digest }

pub fn Entry.copy_path(self) -> Text { naming.copy_path(@path, @digest) }

// `checksum` is that of the record's own text. Only `Record.of` makes one, for offloading and for
// restoring alike, so a record that can be written can also be restored from.
pub type Record {
  pub readonly shoot: Shoot,
  pub readonly entries: List<Entry>,
  pub readonly checksum: Checksum,
}
  claim not @entries.is_empty()

// Returns none unless a card could have just these files.
pub fn Record.of(shoot: Shoot, take entries: List<Entry>) -> Record? {
  claim if result is some(record) {
    record.shoot == shoot and is_permutation(record.entries, old entries)
  }

  entries.sort_by(entry => system.raw_name_bytes(entry.path))
  if entries.is_empty() or not is_tree(entries.map(entry => system.raw_name_bytes(entry.path))) {
    return none
  }

  text = text_of(entries)
  Record { shoot, entries, checksum: Checksum { size: text.size, digest: sha256.sha256(text) } }
}

pub fn Record.text(self) -> List<u8> { text_of(@entries) }
pub fn Record.tag(self) -> Text { naming.tag_of(@checksum.digest) }

// Where it belongs, which is the same on both drives.
pub fn Record.path(self) -> Text { naming.record_path(@shoot, @tag()) }

// Whether these sorted paths can all be files in one folder, each with a place of its own.
fn is_tree(paths: [List<u8>]) -> Bool {
  for index, path in paths {
    if path.has(0) or path.split('/').any(name => name == "" or name == "." or name == "..") {
      return false
    }

    if index > 0 and paths[index - 1] == path { return false }

    as_folder = path + ['/']
    next = paths.get(paths.partition_point(other => other < as_folder))
    if next is some(other) and other.starts_with(as_folder) { return false }
  }

  true
}

// A line whose path has an escape begins with a backslash.
fn text_of(entries: [Entry]) -> List<u8> {
  var text = List<u8>()
  for entry in entries {
    path = system.raw_name_bytes(entry.path)
    escaped = path.replace("\\", "\\\\").replace("\n", "\\n").replace("\r", "\\r")
    if escaped != path { text.push('\\') }
    text.extend(concat([codec.hex(entry.digest), "  ", escaped, "\n"]))
  }

  text
}

// Takes a record's text a chunk at a time, so that a large file that's no record isn't kept.
pub type Reader { entries: List<Entry>, line: List<u8> }

pub fn Reader.new() -> Reader { Reader { entries: [], line: [] } }

// Returns false once the text can't be a record's.
pub fn Reader.add(edit self, chunk: [u8]) -> Bool {
  var rest = chunk
  while rest.find('\n') is some(end) {
    @line.extend(rest[..end])
    @entries.push(entry_of(@line) else return false)
    @line.clear()
    rest = rest[end + 1..]
  }

  @line.extend(rest)
  not rest.has(0) and (@line.size <= path_start or digest_of(@line) is not none)
}

// The lines were read loosely. What makes this strict is that offloading, given these entries,
// would have written a text with this very checksum.
pub fn Reader.finish(take self, shoot: Shoot, checksum: Checksum) -> Record? {
  claim if result is some(record) { record.shoot == shoot and record.checksum == checksum }

  record = try Record.of(shoot, take @entries)
  if record.checksum == checksum { record } else { none }
}

// A line has the digest in hex and two spaces before its path, after any backslash.
const digest_digits = 64
const path_start = digest_digits + 2

fn without_mark(line: [u8]) -> [u8] { line.strip_prefix("\\") else line }

fn digest_of(line: [u8]) -> Digest? {
  bytes = try codec.from_hex(try without_mark(line).slice(0, digest_digits))
  var digest: Digest = [0; 32]
  for index, byte in bytes { digest[index] = byte }
  digest
}

fn entry_of(line: [u8]) -> Entry? {
  rest = without_mark(line)
  var path = List<u8>(), is_escaped = false
  for byte in try rest.slice(path_start, rest.size) {
    match (is_escaped, byte) {
      (false, '\\') => {}
      (true, 'n') => path.push('\n')
      (true, 'r') => path.push('\r')
      else => path.push(byte)
    }

    is_escaped = not is_escaped and byte == '\\'
  }

  Entry { path: system.decode_file_name(path), digest: try digest_of(line) }
}
