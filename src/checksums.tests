import ./fake_storage { FakeStorage, Trouble, small_budget, stall }
import ./storage { Storage }

with Storage = FakeStorage {}

test "a checksum is the SHA-256 of the whole file" (contents: List<u8>) {
  Storage.put(0, "A", contents)
  expect read_checksum(:source(0), "A", small_budget)
    == Checksum { size: contents.size, digest: sha256.sha256(contents) }
}

test "a stalled read is tried again from where it stalled" {
  Storage.put(0, "A", "0123456789")
  Storage.troubles = [
    Trouble { device: :source(0), operation: :read, effect: stall, after: 2, times: 2 },
  ]
  expect read_checksum(:source(0), "A", small_budget).digest == sha256.sha256("0123456789")
  expect Storage.read.calls.map(call => call.args.at) == [0, 2, 4, 4, 4, 6, 8, 10, 10]
}

test "a file that isn't the size that was listed is refused" {
  Storage.put(0, "A", "01234")
  file = File { path: "A", size: each(4, 6), times: fake_storage.times }
  expect read_source_file(0, file, small_budget) fails Problem {
    device: :source(0),
    reason: :changed,
  }
}
