// These tests run the real main on a simulated machine.
import server/scenarios {
  CommandResult, main_host, read_file, run_command, set_disk_fault, start_command, wait, write_file,
}

const command = "one two --to a --to b"

// The tags are the start of what sha256sum prints for "cat" and "dog".
const cat_copy = "originals/DCIM/IMG_1-77af778b51abd4a3c51c5ddd97204a9c.JPG"
const dog_copy = "originals/DCIM/IMG_1-cd6357efdd966de8c0cb2f876cc89ec7.JPG"

fn with_shoot(scene: fn()) {
  files: [(Str, [u8])] = [
    ("one/DCIM/IMG_1.JPG", "cat"),
    ("two/DCIM/IMG_1.JPG", "dog"),
    ("a/mine", "a"),
    ("b/mine", "b"),
  ]

  scenarios.run(main, autostart: false, files: files, scene)
}

fn is_on_both_drives(path: Str, contents: Str) -> Bool {
  read_file("a/{path}") == contents and read_file("b/{path}") == contents
}

fn files_below(prefix: Str) -> List<Text> {
  main_host().edit_disk(disk => disk.files.keys()).filter(path => path.starts_with(prefix))
}

fn expect_all_safe(result: CommandResult) {
  expect result.exit_code == 0
  expect result.stdout.lines().sorted() == [
    "one: SAFE TO ERASE: 1 file verified on both drives",
    "two: SAFE TO ERASE: 1 file verified on both drives",
  ]

  expect is_on_both_drives(cat_copy, "cat") and is_on_both_drives(dog_copy, "dog")
  expect read_file("one/DCIM/IMG_1.JPG") == "cat" and read_file("two/DCIM/IMG_1.JPG") == "dog"
}

test "two pictures with one name both survive, in any order of cards and drives" with scenarios {
  with_shoot(() => {
    result = run_command(command)
    expect_all_safe(result)
    expect result.stderr.contains("one: 1/1 DCIM/IMG_1.JPG: verified\n")
    expect_all_safe(run_command("two one --to b --to a"))
  })
}

test "a rerun replaces a copy that has gone bad, and keeps the old one" with scenarios {
  with_shoot(() => {
    expect_all_safe(run_command(command))
    write_file("b/{cat_copy}", "cot")
    result = run_command(command)
    expect_all_safe(result)
    expect result.stderr.contains("didn't match its original")
    expect files_below("b/set-aside/").map(path => read_file(path)) == [some("cot")]
  })
}

test "a full disk is reported, and the card isn't safe" with scenarios {
  with_shoot(() => {
    write_file("one/DCIM/MOVIE.MP4", List.filled(100_000, u8(1)))
    main_host().edit_disk(disk => { disk.free_bytes = 50_000 })
    result = run_command("one --to a --to b")
    expect result.exit_code == 1
    expect result.stdout.lines()[0]
      == "one: DO NOT ERASE: only 1 of 2 files verified on both drives"
    expect result.stdout.contains("  can't write to a: the disk is full (DCIM/MOVIE.MP4)\n")
  })
}

test "a card that hangs times out, and doesn't hold up the other" with scenarios {
  with_shoot(() => {
    set_disk_fault(:stalled("one/DCIM/IMG_1.JPG"))
    process = start_command(command)
    wait(5s)
    expect process.stdout() == "two: SAFE TO ERASE: 1 file verified on both drives\n"
    expect process.wait_for_exit(2m) == 1
    expect process.stdout().lines()[1..] == [
      "one: DO NOT ERASE: only 0 of 1 file verified on both drives",
      "  can't read one: it timed out (DCIM/IMG_1.JPG)",
    ]
  })
}

test "a drive that hangs for a while is retried" with scenarios {
  with_shoot(() => {
    write_file("b/originals/older", "")
    set_disk_fault(:stalled("b/originals"))
    process = start_command(command)
    wait(45s)
    expect process.stdout() == ""
    set_disk_fault(:ok)
    expect process.wait_for_exit(1m) == 0
    expect_all_safe(CommandResult { stdout: process.stdout() })
  })
}

test "Ctrl-C stops a run that's stuck, and the next run finishes" with scenarios {
  with_shoot(() => {
    write_file("b/originals/older", "")
    set_disk_fault(:stalled("b/originals"))
    process = start_command(command)
    wait(5s)
    process.signal(:int)
    expect process.wait_for_exit(1s) == 130
    expect process.stdout().count("DO NOT ERASE") == 2 and process.stderr().contains("to resume")
    set_disk_fault(:ok)
    expect_all_safe(run_command(command))
  })
}

test "a run that can't begin says why, and exits with 2" with scenarios {
  with_shoot(() => {
    for (arguments, message) in [
      ("--to a --to b", "CARD"),
      ("one --to a", "--to: must be given twice"),
      ("one --to a --to a", "a and a must be separate folders"),
      ("one --to a --to one", "one and one must be separate folders"),
      ("three --to a --to b", "three: no such file or folder"),
      ("one --to a --to c", "c: no such file or folder"),
      ("{command} --memory lots", "--memory must be a size"),
      ("{command} --memory 255K", "--memory must be at least 128K for each card"),
      ("{command} --timeout 0s", "--timeout: must be more than zero"),
      ("{command} --attempts 0", "--attempts"),
    ] {
      result = run_command(arguments)
      expect result.exit_code == 2 and result.stdout == ""
      expect result.stderr.contains(message)
    }
  })
}
