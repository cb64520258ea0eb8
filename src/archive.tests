import sha256
import ./fake_storage { FakeStorage, Trouble, patience, small_budget }
import ./model { cat_line, cat_tag, tag_of }
import ./storage { Storage }

with Storage = FakeStorage {}

test "each record of the shoot is listed once, in order, and other names are ignored" {
  (low, high) = ("0".repeat(32), "f".repeat(32))
  for tag in [cat_tag, high] { Storage.put(0, "records/trip/{tag}.sha256", "") }
  for tag in [low, cat_tag] { Storage.put(1, "records/trip/{tag}.sha256", "") }
  Storage.put(0, "records/other/{"1".repeat(32)}.sha256", "")
  for stem in ["F".repeat(32), "g".repeat(32), "a".repeat(31), "a".repeat(34), "._{low}", ""] {
    Storage.put(0, "records/trip/{stem}.sha256", "")
  }

  for name in [".DS_Store", "a".repeat(32), "{"b".repeat(32)}.sha256~"] {
    Storage.put(0, "records/trip/{name}", "")
  }

  expect list_tags(3, "trip", patience) == [low, cat_tag, high]
  expect list_tags(3, "birds", patience) == []
}

test "a listing fails if either drive's does" {
  for source in 0..2 { Storage.put(source, "records/trip/{cat_tag}.sha256", "") }
  operation = each(fake_storage.Operation.look_up, :list)
  effect = each(fake_storage.stall, fake_storage.Effect.error(:denied))
  Storage.troubles = [Trouble { device: :source(each(0, 1)), operation, effect }]
  expect list_tags(2, "trip", patience) fails Problem { .. }
}

test "a record is good only if it matches its tag" {
  expect read_record(0, "trip", cat_tag, small_budget) fails Problem { reason: :no_copy, .. }
  Storage.put(0, "records/trip/{cat_tag}.sha256", cat_line)
  expect read_record(0, "trip", cat_tag, small_budget).text() == cat_line.bytes

  Storage.put(0, "records/trip/{cat_tag}.sha256", each("", cat_line.replace("_1", "_2")))
  expect read_record(0, "trip", cat_tag, small_budget) fails Problem { reason: :bad_copy, .. }
}

test "a record that matches its tag is still bad if it leads out of its folder" {
  text = cat_line.replace("DCIM", "..")
  tag = tag_of(text)
  Storage.put(0, "records/trip/{tag}.sha256", text)
  expect read_record(0, "trip", tag, small_budget) fails Problem { reason: :bad_copy, .. }
}

test "a record that's misread, in any chunk of either reading, never gives other entries" {
  Storage.put(0, "records/trip/{cat_tag}.sha256", cat_line)

  // Its 81 bytes take 41 reads, and the first reading takes one more to find the end.
  after = each(0..41) + each(0, 42)
  Storage.troubles = [
    Trouble { device: :source(0), operation: :read, effect: :corrupt, after, times: 1 },
  ]

  // That piece begins with the space after the digest, which says nothing.
  if after == 42 + 32 {
    expect read_record(0, "trip", cat_tag, small_budget).text() == cat_line.bytes
  } else {
    expect read_record(0, "trip", cat_tag, small_budget) fails Problem { reason: :bad_copy, .. }
  }
}

test "a copy is good only if it matches the whole of its entry's checksum" {
  entry = Entry { path: "A.JPG", digest: sha256.sha256("cat") }
  expect read_copy(0, entry, small_budget) fails Problem { reason: :no_copy, .. }
  Storage.put(0, "originals/A-77af778b51abd4a3c51c5ddd97204a9c.JPG", "cat")
  expect read_copy(0, entry, small_budget).checksum.size == 3

  var other = entry
  other.digest[31] ^= 1
  expect read_copy(0, other, small_budget) fails Problem { reason: :bad_copy, .. }
}
