import exec { FakeStreams, Scripts }
import file_details
import sha256
import ./budget { Budget }
import ./checksums { Checksum }
import ./fake_disk { brisk, disk, open, patience, without_programs }
import ./listing
import ./storage { Problem }

with Fs, Disk, FileInfo, FileControl = disk()
with Exec, Scripts = without_programs(), Net = FakeStreams.new()

test "a card is listed and read, and a link on it isn't followed" {
  file_details.make_symlink("DCIM", "card/link")
  with Storage = open() {
    expect storage.list(:source(0), "", patience) == ["DCIM", "link"]
    expect storage.look_up(:source(0), "", patience) == :folder
    expect storage.look_up(:source(0), "link", patience) == :special
    expect storage.look_up(:source(0), "DCIM/A.JPG", patience) is some(:file(7, _))
    for (at, expected) in [(0, "pict"), (4, "ure"), (7, "")] {
      expect storage.read(:source(0), "DCIM/A.JPG", at, 4, brisk) == expected.bytes
    }
  }
}

test "whatever mishap the trial of dd meets, files are still dropped from memory" {
  Exec.register("dd", exec.Script {})
  match each(0..3) {
    0 => Exec.spawn.answer_next(
      each(:timed_out, :malformed, :failed(:busy), :failed(:too_many), :failed(:other))
    )
    1 => Exec.wait.answer_next(:killed(9))
    else => Exec.register_once("dd", exec.Script { steps: [:sleep(1m)] })
  }

  with Storage = open() { storage.evict(:source(0), "DCIM/A.JPG", patience) }
  expect Exec.calls.last()?.last() == "if=./card/DCIM/A.JPG"
}

// Names that a listing might be tempted to pass over, or take for part of another.
const odd_names: List<Text> = [".hidden", "..x", "DCIM 2", "-", "é", ".offload-drafts"]

type OddName = Int where 0 <= it <= 5
type Nesting = List<OddName> where 1 <= it.size <= 5
type Tree = List<Nesting> where it.size <= 8

test "a listing has each file of a real tree, once" (tree: Tree) {
  var paths: List<Text> = ["DCIM/A.JPG"]
  for nesting in tree {
    path = nesting.map(name => odd_names[name]).join("/") + ".JPG"
    Fs.files["card/{path}"] = []
    paths.push_unique(path)
  }

  with Storage = open() {
    found = listing.list_card(0, patience)
    expect found.files.map(file => file.path).sorted() == paths.sorted() and found.gaps == []
  }
}

test "a checksum covers the whole of a real file, on each device" (contents: List<u8>) {
  (device, folder): (Device, Path) =
    each((Device.source(0), "card"), (:target(:first), "a"), (:target(:second), "b"))
  io.save("{folder}/B.JPG", contents)
  with Storage = open() {
    expect checksums.read_checksum(device, "B.JPG", Budget { patience, chunk_size: 4 })
      == Checksum { size: contents.size, digest: sha256.sha256(contents) }
  }
}

test "a file that was renamed and synced survives a power cut" {
  with Storage = open() {
    storage.create(:second, "draft", 1s)
    storage.write(:second, "draft", 0, "pict", brisk)
    storage.write(:second, "draft", 4, "ure", brisk)
    storage.rename(:second, "draft", "x/y/A.JPG", 1s)
    storage.sync(:second, "x/y/A.JPG", 1s)
  }

  Disk.restart(each(0..10))
  expect io.read_text("b/x/y/A.JPG") == "picture"
}

fn set_aside(path: Str, damage: Damage) {
  storage.prepare_aside(:second, path, 1s)
  storage.set_aside(:second, path, damage, 1s)
}

test "a file that was set aside doesn't get its name back after a power cut" {
  io.make_folders("b/x")
  io.save("b/x/A.JPG", "damaged")
  with Storage = open() { set_aside("x/A.JPG", :mismatch) }
  Disk.restart(each(0..10))
  expect not io.exists("b/x/A.JPG")
  [run] = io.list_names("b/set-aside") else panic("the run has no folder")
  expect io.read_text("b/set-aside/{run}/x/A.JPG") == "damaged"
}

test "a file outlasts a power cut even if setting it aside failed partway" {
  io.make_folders("b/x")
  io.save("b/x/A.JPG", "edited")
  with Storage = open() {
    Fs.failing_changes = [each(0..12)]
    set_aside("x/A.JPG", :mismatch) catch _ {}
    Fs.failing_changes = []
  }

  io.sync("b/x")  // The next copy that goes into this folder does that.
  Disk.restart(each(0..10))
  expect Fs.files.any((_, contents) => contents == "edited".bytes)
}

test "a move that may have landed says where the file may be, and a refused one says nothing" {
  (e, notices) = each((FsError.canceled, 1), (:other, 1), (:missing, 0), (:exists, 0))
  FileControl.rename_new_in.answer_next(:failed(e))
  with Storage = open() { expect set_aside("mine", :outdated) fails Problem { .. } }

  [run] = io.list_names("b/set-aside") else panic("the run has no folder")
  expect Log.line.calls.map(call => "{call.args.s}").filter(line => line.contains("b/mine"))
    == List.filled(
      notices,
      "\"b/mine\" wasn't this run's report, and may now be in set-aside/{run}/mine",
    )
}

test "a rename replaces nothing" {
  with Storage = open() {
    storage.create(:second, "draft", 1s)
    storage.rename(:second, "draft", "x/A.JPG", 1s)
    storage.create(:second, "draft", 1s)
    expect storage.rename(:second, "draft", "x/A.JPG", 1s) fails Problem {
      reason: :unwritable(:error(:exists)),
      ..,
    }
  }
}

test "opening a drive removes old drafts, and keeps another run out" {
  _first = open()
  expect io.list_names("a/.offload-drafts") == []
  expect open() fails Refusal { message: "a: another run is using it" }
}

test "a drive must exist, and be apart from the cards and the other drive" {
  file_details.make_symlink("a", "alias")
  expect Folders.open(:offloading, ["card"], ["a", "c"], 1s) fails Refusal {
    message: "c: no such file or folder",
  }

  others: List<Path> = ["a", "alias", "a/.offload-drafts", ".", "card", "card/DCIM"]
  for other in others {
    _ = Folders.open(:offloading, ["card"], ["a", other], 1s) catch e {
      expect e.message.ends_with("must be separate folders")
      continue
    }

    panic("{other.display()} was accepted")
  }
}
