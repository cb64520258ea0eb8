import sha256
import ./fake_storage { FakeStorage, Trouble, patience, small_budget }
import ./listing
import ./storage { Storage }

with Storage = FakeStorage {}

fn original() -> Subject {
  Storage.put(0, "A.JPG", "picture")
  :original(checksums.read_source_file(0, listing.list_card(0, patience).files[0], small_budget))
}

fn draft_of(contents: [u8]) -> Draft {
  draft = Draft(:first)
  draft.create(small_budget)
  draft.write(0, contents, small_budget)
  draft
}

test "a whole draft gets its name, and is then found on that drive alone" {
  expect find(:first, original(), small_budget) is :no_file
  expect draft_of("picture").finish(original(), small_budget)?.drive == :first
  expect Storage.paths(:target(:first)) == [original().path()]
  expect find(:first, original(), small_budget) is :verified(_)
  expect find(:second, original(), small_budget) is :no_file
}

test "a draft that's short, long or wrong never gets its name" {
  expect draft_of(each("", "pict", "picture!", "pictura"))
    .finish(original(), small_budget) fails Problem {
      device: :target(:first),
      reason: :corrupt_copy,
    }

  expect Storage.contents(:first, original().path()) is none
}

test "a file isn't taken for a copy just because it has the name" {
  Storage.files[(:target(:first), original().path())] = copy each("", "pict", "pictura").bytes
  expect find(:first, original(), small_budget) is :damaged(:mismatch)
}

test "of two drafts of the same picture, the later one gives way" {
  drafts = [draft_of("picture"), draft_of("picture")]
  for draft in drafts { _ = draft.finish(original(), small_budget) }
  expect Storage.paths(:target(:first)) == [original().path()]
}

test "a copy that can't be synced doesn't count, then or later" {
  Storage.troubles = [Trouble { device: :target(:first), operation: :sync, effect: :error(:other) }]
  expect draft_of("picture").finish(original(), small_budget) fails Problem { .. }
  expect find(:first, original(), small_budget) fails Problem { .. }
}

fn entry() -> Entry { Entry { path: "A.JPG", digest: sha256.sha256("picture") } }

test "a file that's already in the folder counts if it matches, and is otherwise in the way" {
  expect find_restored("tag", entry(), small_budget) is none
  Storage.files[(:target(restore_folder), "tag/A.JPG")] = copy "picture".bytes
  expect find_restored("tag", entry(), small_budget)?.entry == entry()

  Storage.files.clear()
  (path, contents) =
    each(("tag/A.JPG", each("", "pict", "pictura", "picture!")), ("tag/A.JPG/mine", "picture"))
  Storage.files[(:target(restore_folder), path)] = copy contents.bytes
  expect find_restored("tag", entry(), small_budget) fails Problem { reason: :in_the_way, .. }
}

test "a restored file that can't be synced doesn't count, then or later" {
  Storage.troubles = [
    Trouble { device: :target(restore_folder), operation: :sync, effect: :error(:other) },
  ]
  expect draft_of("picture").restore("tag", entry(), small_budget) fails Problem { .. }
  expect find_restored("tag", entry(), small_budget) fails Problem { .. }
}
