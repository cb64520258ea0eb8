import ./fake_storage { FakeStorage, Trouble, patience, stall }
import ./storage { Storage }

fn with_pictures() -> FakeStorage {
  var fake = FakeStorage {}
  for path in [".hidden", "DCIM/100/A.JPG", "DCIM/100/B.JPG", "DCIM/101/A.JPG"] {
    fake.put(0, path, "picture")
  }

  fake
}

with Storage = with_pictures()

fn Listing.paths(self) -> List<Text> { @files.map(file => file.path) }

fn gap(path: Str, reason: storage.Reason) -> Gap {
  Gap { path, problem: Problem { device: :source(0), reason } }
}

test "every file is found, however deep or hidden" {
  listing = list_card(0, patience)
  expect listing.paths() == [".hidden", "DCIM/100/A.JPG", "DCIM/100/B.JPG", "DCIM/101/A.JPG"]
  expect listing.gaps == []
}

test "a folder that can't be read is a gap, and the rest is still found" {
  Storage.troubles = [
    Trouble { device: :source(0), operation: :list, effect: :error(:denied), path: "100" },
  ]

  listing = list_card(0, patience)
  expect listing.paths() == [".hidden", "DCIM/101/A.JPG"]
  expect listing.gaps == [gap("DCIM/100", :unreadable(:error(:denied)))]
}

test "a folder that hangs is a gap, and the rest is still found" {
  Storage.put(0, "MISC/AUTPRINT.MRK", "")
  Storage.troubles = [Trouble { device: :source(0), operation: :list, effect: stall, path: "MISC" }]
  listing = list_card(0, patience)
  expect listing.paths() == [".hidden", "DCIM/100/A.JPG", "DCIM/100/B.JPG", "DCIM/101/A.JPG"]
  expect listing.gaps == [gap("MISC", :unreadable(:stalled))]
}

test "a link, or a name that leads to nothing, is a gap" {
  Storage.links.add(".hidden")
  Storage.list.answer_next(:ok([".hidden", "GHOST"]))
  expect list_card(0, patience).gaps == [gap(".hidden", :not_a_file), gap("GHOST", :changed)]
}

test "a stall or an error that passes is retried" {
  effect = each(stall, fake_storage.Effect.error(:other))
  Storage.troubles = [Trouble { device: :source(0), operation: :list, effect, times: 2 }]
  listing = list_card(0, patience)
  expect listing.files.size == 4 and listing.gaps == []
}

test "a card that has stopped answering is left after three rounds of attempts" {
  for path in ["MISC/A", "PRIVATE/A"] { Storage.put(0, path, "") }
  Storage.troubles = [Trouble { device: :source(0), operation: :look_up, effect: stall, after: 1 }]
  start = Clock.monotonic()
  expect list_card(0, patience).gaps
    == [".hidden", "DCIM", "MISC"].map(path => gap(path, :unreadable(:stalled)))
  expect 90s <= Clock.monotonic() - start < 96s
}

test "stalls that aren't in a row don't end a listing" {
  for name in ["1-bad", "2-bad", "3", "4-bad", "5-bad"] { Storage.put(0, name, "") }
  Storage.troubles = [
    Trouble { device: :source(0), operation: :look_up, effect: stall, path: "bad" },
  ]
  listing = list_card(0, patience)
  expect listing.files.size == 5 and listing.gaps.size == 4
}
