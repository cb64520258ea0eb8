import system
import ./fake_storage { FakeStorage, Trouble, small_budget, stall }
import ./offload

with Storage = FakeStorage {}

// That's for a card with just A.JPG.
const record_path = "records/trip/34f8d62754e2dac87a581a2e0dae561f.sha256"

fn findings_on(paths: [Str]) -> Findings {
  for path in paths { Storage.put(0, path, "picture") }
  offload.offload_card(0, "trip", small_budget, _ => {})
}

test "a bad copy or record is mentioned even though a retry mended it" {
  Storage.troubles = [
    Trouble { device: :target(:second), operation: :write, effect: :corrupt, times: 1 },
    Trouble {
      device: :target(:first),
      operation: :sync,
      effect: :error(:busy),
      path: "records/",
      times: 1,
    },
  ]

  findings = findings_on(["A.JPG"])
  expect progress(Findings { ..findings, recording: none })
    == "source0: 1/1 A.JPG: verified, after a retry (the copy on second didn't match when it was read back)"
  expect progress(findings)
    == "source0: {record_path}: verified, after a retry (can't write to first: {system.FsError.busy})"
}

test "a record that can't be saved is named, and isn't counted as a file" {
  Storage.capacity[:second] = 7
  expect conclusion(findings_on(["A.JPG"])).lines() == [
    "source0: DO NOT ERASE: its record isn't on both drives",
    "  can't write to second: the disk is full ({record_path})",
  ]
}

test "files with the same problem share a line" {
  Storage.capacity[:first] = 7
  expect conclusion(findings_on(["A.JPG", "B.JPG", "C.JPG"])).lines() == [
    "source0: DO NOT ERASE: only 1 of 3 files verified on both drives",
    "  can't write to first: the disk is full (B.JPG and 1 more)",
  ]
}

test "a file's name can't forge a verdict" {
  name = "A\ncard0: SAFE TO ERASE"
  Storage.links.add(name)
  expect conclusion(findings_on([name])).lines().size == 2
}

test "a card that's empty, or gained a file, is told apart" {
  expect conclusion(findings_on([]))
    == "source0: DO NOT ERASE: no files were found, so it may not be mounted"
  Storage.put(0, "A.JPG", "picture")
  findings = offload.offload_card(0, "trip", small_budget, _ => Storage.put(0, "B.JPG", "late"))
  expect conclusion(findings) == "source0: DO NOT ERASE: it changed while it was being copied"
}

test "a card that's given up says that the rest wasn't tried" {
  Storage.troubles = ["03", "04", "05"].map(number => Trouble {
    device: :source(0),
    operation: :evict,
    effect: stall,
    path: number,
  })

  paths = List.filled_by(20, n => "IMG_{(n + 1).zero_pad(2)}.JPG")
  expect conclusion(findings_on(paths.map(path => path[..]))).lines() == [
    "source0: DO NOT ERASE: only 2 of 20 files verified on both drives",
    "  can't read source0: it timed out (IMG_03.JPG and 2 more)",
    "  gave up on source0 after 3 stalls in a row: raise --max-stalls to go on",
  ]
}
