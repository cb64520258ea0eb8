// What sha256sum prints for "cat".
const cat = "77af778b51abd4a3c51c5ddd97204a9c3ae614ebccb75a606c3b6865aed6744e"

// The paths are given as a card has them, and each file holds "cat".
fn record_of(paths: [[u8]]) -> Record? {
  Record.of("trip", paths.map(path => Entry {
    path: system.decode_file_name(path),
    digest: sha256.sha256("cat"),
  }))
}

test "a record is named for its own checksum" {
  record = record_of(["DCIM/IMG_1.JPG"]) else panic("it was refused")
  expect record.text() == "{cat}  DCIM/IMG_1.JPG\n".bytes
  expect record.path() == "records/trip/0cdcf0aa3c5865f046cc15a9043d669c.sha256"
}

test "backslashes, newlines and carriage returns are escaped, and nothing else" {
  expect record_of(["a\\n", "b\n", "c\r", "d \t*é"])?.text()
    == "\\{cat}  a\\\\n\n\\{cat}  b\\n\n\\{cat}  c\\r\n{cat}  d \t*é\n".bytes
}

test "paths are sorted by their own bytes, whether or not those are escaped or UTF-8" {
  sorted: List<List<u8>> = [
    copy "A\n".bytes,
    copy "A.JPG".bytes,
    copy "A/B".bytes,
    copy "AA".bytes,
    [0x80],
    copy "é".bytes,
    [0xff],
  ]

  record = record_of(sorted.reversed().map(path => path[..])) else panic("it was refused")
  expect record.entries.map(entry => system.raw_name_bytes(entry.path)) == sorted
  expect record.text().ends_with(concat([cat, "  ", [0xff], "\n"]))
}

test "there's no record of files that no card could have" {
  for path in ["", "/A", "A/", "A//B", ".", "./A", "..", "../A", "A/../B", "A/..", "A\0"] {
    expect record_of([path]) is none and record_of(["B", path]) is none
  }

  expect record_of([]) is none
  expect record_of(["A", "B", "A"]) is none
  expect record_of(["A", "A.JPG", "A/B/C"]) is none
  expect record_of(["...", "..A", "A", "A.JPG", "AB/C", "B/A"]) is not none
}
