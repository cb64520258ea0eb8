// The tests in this folder run the real program on a simulated machine. These are their helpers.
import exec
import file_details
import io
import system
import server/scenarios {
  CommandResult, main_host, read_file, set_disk_fault, start_command, wait, write_file,
}
import ../main
import ../model { cat_copy, cat_line, cat_record, cat_tag, dog_copy }

with scenarios

pub const command = "one two --to a --to b"
pub const restoring = "--restore unnamed --from a --from b --into out"
pub const report_file = "jobs/smith/offload.txt"
pub const reporting = "one --to a --to b --report {report_file}"

pub const cat_is_safe = "one: SAFE TO ERASE: 1 file verified on both drives\n"

// The cat and the dog are on the cards one and two, and the drives a and b each have a file of
// mine.
pub fn with_shoot(dd: exec.Script = exec.Script {}, scene: fn()) {
  files: [(Str, [u8])] = [
    ("one/DCIM/IMG_1.JPG", "cat"),
    ("two/DCIM/IMG_1.JPG", "dog"),
    ("a/mine", "a"),
    ("b/mine", "b"),
  ]

  scenarios.run(main.main, autostart: false, files: files, () => {
    Exec.register("dd", dd)
    scene()
  })
}

// The cat's card is on both drives, and the folder has a file of mine.
pub fn with_cat_stored(scene: fn()) {
  with_shoot(() => {
    for drive in ["a", "b"] {
      write_files([
        ("{drive}/{cat_copy}", "cat"),
        ("{drive}/records/unnamed/{cat_record}", cat_line),
      ])
    }

    write_file("out/mine", "mine")
    scene()
  })
}

// What may be in the way of a file that's restored, or of a report.
pub type Obstacle = edited | folder | link | dead_link | file_above | link_above | link_at_top

pub fn write_files(files: [(Str, Str)]) {
  for (path, contents) in files { write_file(path, contents) }
}

pub fn make_link(target: Path, path: Str) {
  main_host().run_function(() => {
    file_details.make_symlink(target, system.any_path(path)) catch e { panic("{e}") }
  })
}

pub fn set_mode(path: Str, mode: u8) {
  main_host().run_function(() => {
    file_details.chmod(system.any_path(path), mode) catch e { panic("{e}") }
  })
}

pub fn move(from: Path, to: Path) {
  main_host().run_function(() => io.rename(from, to) catch e { panic("{e}") })
}

pub fn remove(path: Str) {
  main_host().run_function(() => io.remove_tree(system.any_path(path)) catch e { panic("{e}") })
}

pub fn files_below(prefix: Str) -> List<Text> {
  main_host().edit_disk(disk => disk.files.keys()).filter(path => path.starts_with(prefix))
}

pub fn tree(folder: Str) -> Map<Text, List<u8>> {
  var files = main_host().edit_disk(disk => copy disk.files)
  files.retain((path, _) => path.starts_with("{folder}/"))
  Map.of_pairs(files.map((path, contents) => (copy path[folder.size + 1..], copy contents)))
}

// Nine folders, and then a name that makes up the size.
pub fn path_of(size: Size, letter: Str, ending: Str = "") -> Text {
  "{letter.repeat(199)}/".repeat(9) + "f".repeat(size - 1800 - ending.size) + ending
}

pub fn is_on_both_drives(path: Str, contents: Str) -> Bool {
  read_file("a/{path}") == contents and read_file("b/{path}") == contents
}

// What dd was told to do, leaving out its first `since` runs.
pub fn dd_commands(since: Size) -> List<Text> {
  Exec.calls[since..].map(words => words.join(" ")).sorted()
}

pub fn expect_mine_untouched() {
  expect read_file("one/DCIM/IMG_1.JPG") == "cat" and read_file("two/DCIM/IMG_1.JPG") == "dog"
  expect files_below("one/").size == 1 and files_below("two/").size == 1
  expect read_file("a/mine") == "a" and read_file("b/mine") == "b"
}

pub fn expect_all_safe(result: CommandResult) {
  expect result.exit_code == 0
  expect result.stdout.lines().sorted() == [
    "one: SAFE TO ERASE: 1 file verified on both drives",
    "two: SAFE TO ERASE: 1 file verified on both drives",
  ]

  expect is_on_both_drives(cat_copy, "cat") and is_on_both_drives(dog_copy, "dog")
  expect is_on_both_drives("records/unnamed/{cat_record}", cat_line)
  expect files_below("a/records/").size == 2 and files_below("b/records/").size == 2
  expect_mine_untouched()
}

pub const slow_sync = 300ms

// Presses Ctrl-C at each moment of a run on a slow disk, in turn, and returns standard error.
pub fn interrupt_reporting() -> Text {
  set_disk_fault(:slow(slow_sync))
  process = start_command(reporting)
  syncs = each(0..=60)
  wait(100ms + slow_sync * syncs)
  if syncs == 60 { expect process.exit_code() == 0 }
  process.signal(:int)
  expect process.wait_for_exit(10s) is some(0 | 130)
  process.stderr()
}

pub const restored_cat = "out/{cat_tag}/DCIM/IMG_1.JPG"

pub fn expect_cat_restored(result: CommandResult) {
  expect result.exit_code == 0 and result.stdout == "{cat_tag}: RESTORED: 1 file verified\n"
  expect read_file(restored_cat) == "cat" and files_below("out/").size == 2
}
