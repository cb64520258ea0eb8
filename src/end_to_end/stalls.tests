// Cards and drives that hang, or lag, and Ctrl-C while they do.
import server/scenarios {
  CommandResult, run_command, set_disk_fault, start_command, wait, write_file,
}
import ../model { cat_tag }
import ./machine {
  command, expect_all_safe, expect_cat_restored, files_below, restoring, with_cat_stored,
  with_shoot,
}

with scenarios

test "a card that hangs times out, and doesn't hold up the other" {
  with_shoot(() => {
    set_disk_fault(:stalled("one/DCIM/IMG_1.JPG"))
    process = start_command(command)
    wait(5s)
    expect process.stdout() == "two: SAFE TO ERASE: 1 file verified on both drives\n"
    expect process.wait_for_exit(2m) == 1
    expect process.stdout().lines()[1..] == [
      "one: DO NOT ERASE: only 0 of 1 file verified on both drives",
      "  can't read one: it timed out (DCIM/IMG_1.JPG)",
    ]
  })
}

test "--max-stalls says when a drive is given up" {
  with_shoot(() => {
    for name in ["IMG_2", "IMG_3"] { write_file("one/DCIM/{name}.JPG", name) }
    write_file("b/originals/older", "")
    set_disk_fault(:stalled("b/originals"))
    (option, ending) = each(
      ("--max-stalls 1", "gave up on b after 1 stall in a row: raise --max-stalls to go on"),
      ("--max-stalls 2", "gave up on b after 2 stalls in a row: raise --max-stalls to go on"),
      ("", "can't write to b: it timed out (DCIM/IMG_1.JPG and 2 more)"),
    )

    result = run_command("one --to a --to b --timeout 1s {option}")
    expect result.exit_code == 1 and result.stdout.ends_with("\n  {ending}\n")
    expect files_below("a/originals/").size == 3
  })
}

test "a good card is safe however many stalls are allowed" {
  with_shoot(() => {
    write_file("three/MISC/EMPTY.CTG", "")
    for n in 1..=5 { write_file("three/DCIM/IMG_0{n}.JPG", "picture {n}") }
    options = each("4", "1 --attempts 6 --memory 320K", "{Int.max_value()}")
    result = run_command("three --to a --to b --max-stalls {options}")
    expect result.exit_code == 0
    expect result.stdout == "three: SAFE TO ERASE: 6 files verified on both drives\n"
  })
}

test "a drive that hangs for a while is retried" {
  with_shoot(() => {
    write_file("b/originals/older", "")
    set_disk_fault(:stalled("b/originals"))
    process = start_command(command)
    wait(45s)
    expect process.stdout() == ""
    set_disk_fault(:ok)
    expect process.wait_for_exit(1m) == 0
    expect_all_safe(CommandResult { stdout: process.stdout() })
  })
}

test "Ctrl-C stops a run that's stuck, and the next run finishes" {
  with_shoot(() => {
    write_file("b/originals/older", "")
    set_disk_fault(:stalled("b/originals"))
    process = start_command(command)
    wait(5s)
    process.signal(:int)
    expect process.wait_for_exit(1s) == 130
    expect process.stdout().count("DO NOT ERASE") == 2 and process.stderr().contains("to resume")
    set_disk_fault(:ok)
    expect_all_safe(run_command(command))
  })
}

test "a card or a drive that hangs from the start times out, or yields to Ctrl-C" {
  with_shoot(() => {
    hung = each("two", "b")
    set_disk_fault(:stalled(hung))
    process = start_command(command)
    wait(5s)
    if each(true, false) {
      process.signal(:int)
      expect process.wait_for_exit(1s) == 130
    } else {
      expect process.wait_for_exit(30s) == 2
      expect process.stderr().contains("{hung}: it doesn't answer")
    }

    expect process.stdout() == ""
  })
}

test "a drive that hangs while restoring times out, or yields to Ctrl-C" {
  with_cat_stored(() => {
    set_disk_fault(:stalled("a/originals"))
    process = start_command(restoring)
    wait(5s)
    if each(true, false) {
      process.signal(:int)
      expect process.wait_for_exit(1s) == 130 and process.stderr().contains("to resume")
      expect process.stdout().lines()
        == ["{cat_tag}: INCOMPLETE: only 0 of 1 file verified", "  interrupted (DCIM/IMG_1.JPG)"]
    } else {
      expect process.wait_for_exit(2m) == 0
    }

    set_disk_fault(:ok)
    expect_cat_restored(run_command(restoring))
  })
}

test "a drive that hangs while its records are listed stops the restore" {
  with_cat_stored(() => {
    set_disk_fault(:stalled("b/records"))
    expect run_command("{restoring} --timeout 1s") == CommandResult {
      exit_code: 2,
      stderr: "offload: can't read b: it timed out (records/unnamed)\n",
    }
  })
}
