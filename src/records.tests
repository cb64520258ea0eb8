// What sha256sum prints for "cat".
const cat = "77af778b51abd4a3c51c5ddd97204a9c3ae614ebccb75a606c3b6865aed6744e"

// The paths are given as a card has them, and each file holds "cat".
fn record_of(paths: [[u8]]) -> Record? {
  Record.of("trip", paths.map(path => Entry {
    path: system.decode_file_name(path),
    digest: sha256.sha256("cat"),
  }))
}

test "a record is named for its own checksum" {
  record = record_of(["DCIM/IMG_1.JPG"]) else panic("it was refused")
  expect record.text() == "{cat}  DCIM/IMG_1.JPG\n".bytes
  expect record.path() == "records/trip/0cdcf0aa3c5865f046cc15a9043d669c.sha256"
}

test "backslashes, newlines and carriage returns are escaped, and nothing else" {
  expect record_of(["a\\n", "b\n", "c\r", "d \t*é"])?.text()
    == "\\{cat}  a\\\\n\n\\{cat}  b\\n\n\\{cat}  c\\r\n{cat}  d \t*é\n".bytes
}

test "paths are sorted by their own bytes, whether or not those are escaped or UTF-8" {
  sorted: List<List<u8>> = [
    copy "A\n".bytes,
    copy "A.JPG".bytes,
    copy "A/B".bytes,
    copy "AA".bytes,
    [0x80],
    copy "é".bytes,
    [0xff],
  ]

  record = record_of(sorted.reversed().map(path => path[..])) else panic("it was refused")
  expect record.entries.map(entry => system.raw_name_bytes(entry.path)) == sorted
  expect record.text().ends_with(concat([cat, "  ", [0xff], "\n"]))
}

test "there's no record of files that no card could have" {
  for path in ["", "/A", "A/", "A//B", ".", "./A", "..", "../A", "A/../B", "A/..", "A\0"] {
    expect record_of([path]) is none and record_of(["B", path]) is none
  }

  expect record_of([]) is none
  expect record_of(["A", "B", "A"]) is none
  expect record_of(["A", "A.JPG", "A/B/C"]) is none
  expect record_of(["...", "..A", "A", "A.JPG", "AB/C", "B/A"]) is not none
}

fn read(text: [u8], chunk_size: Size = 5) -> Record? {
  var reader = Reader.new()
  for chunk in text.chunks(chunk_size) {
    if not reader.add(chunk) { return none }
  }

  reader.finish("trip", Checksum { size: text.size, digest: sha256.sha256(text) })
}

// The bytes that mean something in a record, and some that aren't UTF-8 or spell an escaped name.
const odd_bytes: List<u8> = [
  '\\', '\n', '\r', 'n', 'r', ' ', '*', '.', 0xf4, 0x8f, 0xba, 0x80, 0xff,
]

type OddByte = Int where 0 <= it <= 12
type OddName = List<OddByte> where it.size <= 6
type OddNames = List<OddName> where 1 <= it.size <= 5
type SomeChunk = Int where 1 <= it <= 200

test "any card's record reads back as it was, in chunks of any size" (
  names: OddNames,
  size: SomeChunk,
) {
  paths = Set.of(names.map(name => concat(["DCIM/", name.map(n => odd_bytes[n]), "A"]))).keys()
  record = record_of(paths.map(path => path[..])) else panic("it was refused")
  expect record.entries.map(entry => system.raw_name_bytes(entry.path)) == paths.sorted()
  expect read(record.text(), size) == record
}

test "a text that offloading couldn't have written is no record" {
  expect read("{cat}  A\n{cat}  B\n") is not none
  for text in [
    "",
    "\n",
    "{cat}  A",
    "{cat}  A\n{cat}  B",
    "{cat}  A\n\n",
    "{cat}  A\r\n",
    "{cat}  \n",
    "{cat} A\n",
    "{cat} *A\n",
    "{cat.upper_ascii()}  A\n",
    "{cat[1..]}  A\n",
    "\\{cat}  A\n",
    "\\{cat}  A\\t\n",
    "\\{cat}  A\\\n",
    "{cat}  A\\\\B\n",
    "{cat}  B\n{cat}  A\n",
    "{cat}  A\n{cat}  A\n",
    "{cat}  A\n{cat}  A/B\n",
    "{cat}  /A\n",
    "{cat}  A/../../B\n",
    "{cat}  A\0\n",
  ] {
    expect read(text) is none
  }
}

test "whatever is spliced into a record, it's refused or is read as just what it says" (
  at: SomeChunk,
  splice: OddName,
) {
  good = "{cat}  A/B\n\\{cat}  C\\n\n".bytes
  cut = at % good.size
  text = concat([good[..cut], splice.map(n => odd_bytes[n]), good[cut + each(0, 1)..]])
  if read(text) is some(record) { expect record.text() == text }
}

test "a long line that's no entry is refused before it ends" {
  var reader = Reader.new()
  expect not reader.add(each("x".repeat(100), "{cat}  A\0"))
}
