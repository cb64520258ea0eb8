// These tests run the real main on a simulated machine.
import exec
import file_details
import io
import system
import tasks
import server/scenarios {
  CommandResult, main_host, power_loss, read_file, run_command, set_disk_fault, start_command, wait,
  write_file,
}
import ./model { cat_copy, cat_line, cat_record, dog_copy, line_of, tag_of }
import ./end_to_end/machine {
  command, expect_all_safe, expect_mine_untouched, files_below, is_on_both_drives, make_link, move,
  path_of, remove, restoring, with_cat_stored, with_shoot, write_files,
}

with scenarios

test "two pictures with one name both survive, in any order of cards and drives" {
  with_shoot(() => {
    result = run_command(command)
    expect_all_safe(result)
    expect result.stderr.contains("one: 1/1 DCIM/IMG_1.JPG: verified\n")
    expect_all_safe(run_command("two one --to b --to a"))
  })
}

// Checks a run that may have been killed, or met a power cut or a failing disk at any point.
fn expect_honest(result: CommandResult) {
  power_loss()
  expect_mine_untouched()
  if result.stdout.contains("one: SAFE") {
    expect is_on_both_drives(cat_copy, "cat")
    expect is_on_both_drives("records/unnamed/{cat_record}", cat_line)
  }

  if result.stdout.contains("two: SAFE") { expect is_on_both_drives(dog_copy, "dog") }
  if result.exit_code == 0 { expect_all_safe(result) }
  for path in files_below("a/originals/") + files_below("b/originals/") {
    expect (path[2..], read_file(path) else "") is (model.cat_copy, "cat") | (model.dog_copy, "dog")
  }
}

test "whatever stops a run, no part of a file passes for a whole, and a rerun finishes" {
  set_time_limit(120s)
  with_shoot(() => {
    expect_honest(simulate(() => run_command(command)))
    expect_all_safe(run_command(command))
    expect files_below("a/.offload-drafts/") + files_below("b/.offload-drafts/") == []
  })
}

test "what a rerun finds after a kill is made to outlast a power cut" {
  set_time_limit(120s)
  with_shoot(() => {
    _ = simulate(except: [:power_loss], () => run_command(command))
    result = run_command(command)
    power_loss()
    expect_all_safe(result)
  })
}

test "whatever stops a file between its chunks, no part of it passes for the whole" {
  set_time_limit(120s)
  movie = "frame".repeat(14_000)
  path = "originals/CLIP-{tag_of(movie)}.MP4"
  with_shoot(() => {
    write_file("three/CLIP.MP4", movie)
    result = simulate(() => run_command("three --to a --to b --memory 320K"))
    power_loss()
    if result.stdout.contains("SAFE TO ERASE") { expect is_on_both_drives(path, movie) }
    for named in files_below("a/originals/") + files_below("b/originals/") {
      expect named[2..] == path and read_file(named) == movie
    }

    expect run_command("three --to a --to b").exit_code == 0 and is_on_both_drives(path, movie)
  })
}

test "on a disk like exFAT, names that differ only in case both survive" {
  with_shoot(() => {
    write_file("three/dcim/img_1.jpg", "bird")
    write_file("four/dcim/img_1.jpg", "cat")
    main_host().edit_disk(disk => {
      disk.ignores_case = true
      disk.supports_links = false
      disk.supports_new_renames = false
    })

    for cards in ["one two three four", "four three two one"] {
      expect run_command("{cards} --to a --to b").exit_code == 0
      for drive in ["a", "b"] {
        pictures = files_below("{drive}/originals/").filter_map(path => read_file(path))
        expect pictures.sorted() == ["bird", "cat", "dog"]
        expect files_below("{drive}/set-aside/") == []
      }
    }
  })
}

test "of two runs at once, each either finishes or is refused" {
  set_time_limit(120s)
  with_shoot(() => {
    results = simulate(only: [], () => tasks.map_index(2, _ => run_command(command)))
    expect results.any(result => result.exit_code == 0)
    for result in results {
      if result.exit_code == 2 {
        expect result.stderr.contains("another run is using it")
      } else {
        expect_all_safe(result)
      }
    }
  })
}

test "one card that isn't safe gives exit code 1, wherever it is on the command line" {
  with_shoot(() => {
    write_file("odd/A.JPG", "bird")
    make_link("A.JPG", "odd/B.JPG")
    result = run_command("{each("odd one two", "one odd two", "one two odd")} --to a --to b")
    expect result.exit_code == 1
    expect result.stdout.lines().sorted() == [
      "  a link or a special file can't be copied (B.JPG)",
      "odd: DO NOT ERASE: not everything on it could be checked",
      "one: SAFE TO ERASE: 1 file verified on both drives",
      "two: SAFE TO ERASE: 1 file verified on both drives",
    ]
  })
}

// With this, a run takes a second to begin, and three for each new file.
fn slow_dd() -> exec.Script { exec.Script { steps: [:sleep(1s)] } }

test "a card that's swapped for another during the run isn't safe" {
  with_shoot(dd: slow_dd(), () => {
    process = start_command("one --to a --to b")
    wait(1.5s)
    move("one", "elsewhere")
    write_file("one/DCIM/IMG_1.JPG", "bird")
    expect process.wait_for_exit(1m) == 1
    expect process.stdout().starts_with("one: DO NOT ERASE")
  })
}

test "a drive that's swapped for another during the run doesn't count" {
  with_shoot(dd: slow_dd(), () => {
    process = start_command("one --to a --to b")
    wait(2.5s)
    move("b", "elsewhere")
    write_file("b/mine", "b")
    expect process.wait_for_exit(1m) == 1
    expect process.stdout().lines() == [
      "one: DO NOT ERASE: only 0 of 1 file verified on both drives",
      "  can't read b: it has changed since it was read (DCIM/IMG_1.JPG)",
    ]
  })
}

// Does what `cp -p` does, with a picture of the same size and time.
fn overwrite_quietly(path: Path, contents: Str) {
  main_host().run_function(() => {
    {
      file = io.open_to_write(path)
      before = file.stat()
      file.write_at(0, contents)
      file_details.set_times(path, before.modified, before.modified)
      expect file.stat() == before
    } catch e {
      panic("{e}")
    }
  })
}

test "a card isn't safe if a picture changes after it's copied, though its size and time don't" {
  with_shoot(dd: slow_dd(), () => {
    process = start_command("one --to a --to b")
    wait(3.5s)
    overwrite_quietly("one/DCIM/IMG_1.JPG", "owl")
    expect process.wait_for_exit(1m) == 1
    expect process.stdout() == "one: DO NOT ERASE: it changed while it was being copied\n"
  })
}

type Meddling = add | edit_picture | edit_quietly | move_in | move_over | swap_folder | swap_card

// Each of these leaves the card with a picture that it didn't have.
fn meddle(meddling: Meddling) {
  match meddling {
    :add => write_file("one/DCIM/IMG_0.JPG", "bird")
    :edit_picture => write_file("one/DCIM/IMG_1.JPG", "bird")
    :edit_quietly => overwrite_quietly("one/DCIM/IMG_1.JPG", "owl")
    :move_in => move("two/DCIM/IMG_1.JPG", "one/DCIM/IMG_3.JPG")
    :move_over => move("two/DCIM/IMG_1.JPG", "one/DCIM/IMG_1.JPG")  // Its size and time match.
    :swap_folder | :swap_card => {
      move(if meddling is :swap_card { "one" } else { "one/DCIM" }, "elsewhere")
      for name in ["IMG_1", "IMG_2"] { write_file("one/DCIM/{name}.JPG", "new {name}") }
    }
  }
}

test "whatever is done to a card, and whenever, erasing it once it's safe loses nothing" {
  with_shoot(dd: slow_dd(), () => {
    write_file("one/DCIM/IMG_2.JPG", "fox")
    process = start_command("one --to a --to b")
    wait(0.5s + 1s * each(0..7))
    expect process.stdout() == ""
    meddle(each(Meddling.all))
    if process.wait_for_exit(1m) != 0 {
      expect process.stdout().starts_with("one: DO NOT ERASE")
      return
    }

    for drive in ["a", "b"] {
      copies = files_below("{drive}/originals/").map(path => read_file(path))
      for path in files_below("one/") { expect copies.has(read_file(path)) }
    }
  })
}

// Calls `meddle` while the second of two pictures is being copied, and returns the verdict.
fn offload_two_pictures(meddle: fn()) -> List<Text> {
  write_file("one/MISC/IMG_2.JPG", "fox")
  process = start_command("one --to a --to b")
  wait(4.5s)
  expect is_on_both_drives(cat_copy, "cat") and process.stdout() == ""
  meddle()
  expect process.wait_for_exit(1m) == 1
  process.stdout().lines().map(line => copy line)
}

test "a card isn't safe if both copies of a picture are removed during the run" {
  with_shoot(dd: slow_dd(), () => {
    verdict = offload_two_pictures(() => {
      for drive in ["a", "b"] { remove("{drive}/{cat_copy}") }
    })

    expect verdict == [
      "one: DO NOT ERASE: only 1 of 2 files verified on both drives",
      "  a file on a changed or went missing (DCIM/IMG_1.JPG)",
      "  a file on b changed or went missing (DCIM/IMG_1.JPG)",
    ]

    expect run_command("one --to a --to b").exit_code == 0 and is_on_both_drives(cat_copy, "cat")
  })
}

type Loss =
  | removed
  | cut
  | grown
  | now_a_link
  | now_a_folder
  | folder_removed
  | folder_linked
  | folder_now_a_file

fn inflict(loss: Loss, drive: Str) {
  path = "{drive}/{cat_copy}"
  folder = "{drive}/originals/DCIM"
  match loss {
    :removed => remove(path)
    :cut => write_file(path, "ca")
    :grown => write_file(path, "cats")
    :now_a_link => {
      move(system.any_path(path), system.any_path("{folder}/cat"))  // The link is 3 bytes long too.
      make_link("cat", path)
    }
    :now_a_folder => {
      remove(path)
      write_file("{path}/cat", "cat")
    }
    :folder_removed => remove(folder)
    :folder_linked => {
      move(system.any_path(folder), system.any_path("{drive}/originals/moved"))
      make_link("moved", folder)
    }
    :folder_now_a_file => {
      remove(folder)
      write_file(folder, "cat")
    }
  }
}

test "whatever becomes of a copy during the run, it counts only as a regular file of its size" {
  with_shoot(dd: slow_dd(), () => {
    drive = each("a", "b")
    expect offload_two_pictures(() => inflict(each(Loss.all), drive)) == [
      "one: DO NOT ERASE: only 1 of 2 files verified on both drives",
      "  a file on {drive} changed or went missing (DCIM/IMG_1.JPG)",
    ]
  })
}

test "two drives on one disk get a warning" {
  with_shoot(() => {
    expect run_command(command).stderr.contains("warning: both drives are on the same disk")
    main_host().edit_disk(disk => disk.mount("b"))
    expect not run_command(command).stderr.contains("warning")
  })
}

test "a full disk is reported, and the card isn't safe" {
  with_shoot(() => {
    write_file("one/DCIM/MOVIE.MP4", List.filled(100_000, u8(1)))
    main_host().edit_disk(disk => { disk.free_bytes = 50_000 })
    result = run_command("one --to a --to b")
    expect result.exit_code == 1
    expect result.stdout.lines()[0]
      == "one: DO NOT ERASE: only 1 of 2 files verified on both drives"
    expect result.stdout.contains("  can't write to a: the disk is full (DCIM/MOVIE.MP4)\n")
  })
}

test "a card that hangs times out, and doesn't hold up the other" {
  with_shoot(() => {
    set_disk_fault(:stalled("one/DCIM/IMG_1.JPG"))
    process = start_command(command)
    wait(5s)
    expect process.stdout() == "two: SAFE TO ERASE: 1 file verified on both drives\n"
    expect process.wait_for_exit(2m) == 1
    expect process.stdout().lines()[1..] == [
      "one: DO NOT ERASE: only 0 of 1 file verified on both drives",
      "  can't read one: it timed out (DCIM/IMG_1.JPG)",
    ]
  })
}

test "--max-stalls says when a drive is given up" {
  with_shoot(() => {
    for name in ["IMG_2", "IMG_3"] { write_file("one/DCIM/{name}.JPG", name) }
    write_file("b/originals/older", "")
    set_disk_fault(:stalled("b/originals"))
    (option, ending) = each(
      ("--max-stalls 1", "gave up on b after 1 stall in a row: raise --max-stalls to go on"),
      ("--max-stalls 2", "gave up on b after 2 stalls in a row: raise --max-stalls to go on"),
      ("", "can't write to b: it timed out (DCIM/IMG_1.JPG and 2 more)"),
    )

    result = run_command("one --to a --to b --timeout 1s {option}")
    expect result.exit_code == 1 and result.stdout.ends_with("\n  {ending}\n")
    expect files_below("a/originals/").size == 3
  })
}

test "a good card is safe however many stalls are allowed" {
  with_shoot(() => {
    write_file("three/MISC/EMPTY.CTG", "")
    for n in 1..=5 { write_file("three/DCIM/IMG_0{n}.JPG", "picture {n}") }
    options = each("4", "1 --attempts 6 --memory 320K", "{Int.max_value()}")
    result = run_command("three --to a --to b --max-stalls {options}")
    expect result.exit_code == 0
    expect result.stdout == "three: SAFE TO ERASE: 6 files verified on both drives\n"
  })
}

test "a drive that hangs for a while is retried" {
  with_shoot(() => {
    write_file("b/originals/older", "")
    set_disk_fault(:stalled("b/originals"))
    process = start_command(command)
    wait(45s)
    expect process.stdout() == ""
    set_disk_fault(:ok)
    expect process.wait_for_exit(1m) == 0
    expect_all_safe(CommandResult { stdout: process.stdout() })
  })
}

test "Ctrl-C stops a run that's stuck, and the next run finishes" {
  with_shoot(() => {
    write_file("b/originals/older", "")
    set_disk_fault(:stalled("b/originals"))
    process = start_command(command)
    wait(5s)
    process.signal(:int)
    expect process.wait_for_exit(1s) == 130
    expect process.stdout().count("DO NOT ERASE") == 2 and process.stderr().contains("to resume")
    set_disk_fault(:ok)
    expect_all_safe(run_command(command))
  })
}

test "a card or a drive that hangs from the start times out, or yields to Ctrl-C" {
  with_shoot(() => {
    hung = each("two", "b")
    set_disk_fault(:stalled(hung))
    process = start_command(command)
    wait(5s)
    if each(true, false) {
      process.signal(:int)
      expect process.wait_for_exit(1s) == 130
    } else {
      expect process.wait_for_exit(30s) == 2
      expect process.stderr().contains("{hung}: it doesn't answer")
    }

    expect process.stdout() == ""
  })
}

// Folders that go missing.

// Starts a command, and moves these folders away once it has done 10 of 100 files.
fn run_and_pull(arguments: Str, folders: [Text]) -> CommandResult {
  process = start_command(arguments)
  while not process.stderr().contains(" 10/100 ") { wait(10ms) }
  for folder in folders {
    move(system.any_path(folder), system.any_path("{folder}.gone"))
  }

  exit_code = process.wait_for_exit(10s) else panic("it kept me waiting")
  CommandResult { exit_code, stdout: process.stdout() }
}

// Each file then takes some tens of milliseconds.
fn with_full_card(scene: fn()) {
  with_shoot(dd: exec.Script { steps: [:sleep(10ms)] }, () => {
    for n in 0..100 { write_file("full/DCIM/{n.zero_pad(2)}.JPG", "{n}") }
    scene()
  })
}

test "a pulled card or drive is named within seconds, and a healthy drive gets its copies" {
  set_time_limit(120s)
  with_full_card(() => {
    pulled = each("full", "a")
    result = run_and_pull("full --to a --to b", [pulled])
    expect result.exit_code == 1 and result.stdout.starts_with("full: DO NOT ERASE: only 1")
    expect result.stdout.contains("\n  can't read {pulled}: no such file or folder (")
    if pulled == "a" { expect files_below("b/originals/").size == 100 }
  })
}

test "a restore goes on from the other drive, or ends within seconds, when a folder is pulled" {
  set_time_limit(120s)
  with_full_card(() => {
    write_file("out/mine", "mine")
    expect run_command("full --to a --to b").exit_code == 0
    if each(true, false) {
      expect run_and_pull(restoring, ["a"]).stdout.ends_with(": RESTORED: 100 files verified\n")
    } else {
      result = run_and_pull(restoring, ["out"])
      expect result.exit_code == 1
      expect result.stdout.contains("\n  can't read out: no such file or folder (")
    }
  })
}

// Long paths.

test "a path of 2,000 bytes on a card is saved on a drive whose own is as long, and restored" {
  with_shoot(() => {
    drive = path_of(2000, "b")
    write_files([("{drive}/mine", "b"), ("out/mine", "out")])
    write_file("one/{path_of(2000, "d", ".JPG")}", "dog")
    result = run_command("one --to a --to {drive}")
    expect result.exit_code == 0
    expect result.stdout == "one: SAFE TO ERASE: 2 files verified on both drives\n"

    restored = run_command("--restore unnamed --from {drive} --into out")
    expect restored.exit_code == 0
    expect restored.stdout == "e61c74a9012402b6ee61c643705e0a9b: RESTORED: 2 files verified\n"
  })
}

test "a longer path keeps its card from being safe, and the rest is still copied" {
  with_shoot(() => {
    path = path_of(2001, "d", ".JPG")
    write_file("one/{path}", "dog")
    result = run_command("one --to a --to b")
    expect result.exit_code == 1
    expect result.stdout.lines() == [
      "one: DO NOT ERASE: not everything on it could be checked",
      "  a path is too long ({path})",
    ]
    expect files_below("a/").sorted() == ["a/mine", "a/{cat_copy}"]
    expect is_on_both_drives(cat_copy, "cat")
  })
}

test "a folder or a report's path of over 2,000 bytes is refused before anything is changed" {
  with_cat_stored(() => {
    long = path_of(2001, "b")
    write_files([("{long}/mine", "mine"), ("a/.offload-drafts/old.part", "")])
    before = main_host().edit_disk(disk => copy disk.files)
    for arguments in [
      "one {long} --to a --to b",
      "one --to {long} --to b",
      "one --to a --to {long}",
      "one --to a --to {"./".repeat(1000)}b",
      "{command} --report {long}",
      "{command} --report {"é/".repeat(667)}r",
      "--restore unnamed --from a --from {long} --into out",
      "--restore unnamed --from a --into {long}",
    ] {
      result = run_command(arguments)
      expect result.exit_code == 2 and result.stdout == "" and result.stderr.contains("too long")
      expect main_host().edit_disk(disk => copy disk.files) == before
    }
  })
}

test "a record with a longer path is still restored" {
  with_shoot(() => {
    tag = "7b32a5bb98d35dd52a711fc242f3ff30"
    path = path_of(2001, "d", ".JPG")
    write_files([
      ("a/records/old/{tag}.sha256", line_of(path, "owl")),
      ("a/originals/{path.trim_suffix(".JPG")}-{tag_of("owl")}.JPG", "owl"),
      ("out/mine", "out"),
    ])

    result = run_command("--restore old --from a --into out")
    expect result.exit_code == 0 and result.stdout == "{tag}: RESTORED: 1 file verified\n"
    expect read_file("out/{tag}/{path}") == "owl"
  })
}
