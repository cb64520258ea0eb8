// What becomes of a file that's in the way of a copy, a record or a report, and what I'm told of
// it.
import server/scenarios { power_loss, read_file, run_command, set_disk_fault, write_file }
import ../model { cat_copy, cat_line, cat_record, dog_copy }
import ./machine {
  cat_is_safe, command, expect_all_safe, files_below, interrupt_reporting, is_on_both_drives,
  make_link, report_file, reporting, set_mode, slow_sync, with_cat_stored, with_shoot,
}

with scenarios

test "a rerun replaces a copy that has gone bad, and keeps the old one" {
  with_shoot(() => {
    expect_all_safe(run_command(command))
    write_file("b/{cat_copy}", "cot")
    result = run_command(command)
    expect_all_safe(result)
    expect result.stderr.contains("didn't match its original")
    expect files_below("b/set-aside/").map(path => read_file(path)) == [some("cot")]
  })
}

test "a rerun replaces a copy that can't be read, and says so" {
  with_shoot(() => {
    expect_all_safe(run_command(command))
    set_mode("b/{cat_copy}", 0)
    result = run_command(command)
    expect_all_safe(result)
    expect result.stderr.count("couldn't be read, and is now in") == 1
    expect not result.stderr.contains("didn't match")
    expect files_below("b/set-aside/").size == 1
  })
}

test "what's set aside can be offloaded in its turn, and no draft is left" {
  with_shoot(() => {
    write_file("a/{cat_copy}", "cot")
    write_file("b/{cat_copy}", "cat")
    write_file("c/mine", "c")
    expect run_command("one --to a --to b").stderr.contains("set-aside")
    expect run_command("a/set-aside --to b --to c").stdout
      == "a/set-aside: SAFE TO ERASE: 1 file verified on both drives\n"
    expect run_command("a/.offload-drafts --to b --to c").stdout
      == "a/.offload-drafts: DO NOT ERASE: no files were found, so it may not be mounted\n"
  })
}

test "a link that has a copy's name is set aside, and what it leads to is left alone" {
  with_shoot(() => {
    write_file("b/originals/DCIM/mine", "cat")
    make_link("mine", "b/{cat_copy}")
    result = run_command(command)
    expect_all_safe(result)
    expect result.stderr.count("didn't match its original") == 1
    expect read_file("b/originals/DCIM/mine") == "cat"
  })
}

test "a folder that has a copy's name stays, since it may hold a safe card's copies" {
  with_shoot(() => {
    write_file("three/{cat_copy.trim_prefix("originals/")}/IMG_1.JPG", "dog")
    expect run_command("three --to a --to b").exit_code == 0
    result = run_command("one --to a --to b")
    expect result.exit_code == 1
    expect result.stdout.lines() == [
      "one: DO NOT ERASE: only 0 of 1 file verified on both drives",
      "  can't write to a: it already exists (DCIM/IMG_1.JPG)",
      "  can't write to b: it already exists (DCIM/IMG_1.JPG)",
    ]

    expect is_on_both_drives("{cat_copy}/{dog_copy.trim_prefix("originals/DCIM/")}", "dog")
  })
}

test "a folder that has a copy's name on one drive costs only that copy" {
  with_shoot(() => {
    write_file("one/DCIM/IMG_2.JPG", "fox")
    write_file("b/{cat_copy}/mine", "b")
    result = run_command("one --to a --to b")
    expect result.exit_code == 1
    expect result.stdout.lines() == [
      "one: DO NOT ERASE: only 1 of 2 files verified on both drives",
      "  can't write to b: it already exists (DCIM/IMG_1.JPG)",
    ]

    expect read_file("b/{cat_copy}/mine") == "b" and read_file("a/{cat_copy}") == "cat"
  })
}

test "a damaged record is set aside and replaced" {
  with_shoot(() => {
    write_file("a/records/Day_2-b/{cat_record}", "torn")
    write_file("a/{cat_copy}", "cat")
    result = run_command("one --to a --to b --shoot Day_2-b")
    expect result.exit_code == 0 and result.stderr.contains("set-aside")
    expect result.stdout == "one: SAFE TO ERASE: 1 file verified on both drives\n"
    expect is_on_both_drives("records/Day_2-b/{cat_record}", cat_line)
    expect files_below("a/set-aside/").map(path => read_file(path)) == [some("torn")]
  })
}

test "a folder that has a record's name stays, and the card isn't safe" {
  with_shoot(() => {
    write_file("a/records/unnamed/{cat_record}/mine", "a")
    result = run_command("one --to a --to b")
    expect result.exit_code == 1
    expect result.stdout.lines() == [
      "one: DO NOT ERASE: its record isn't on both drives",
      "  can't write to a: it already exists (records/unnamed/{cat_record})",
    ]

    expect read_file("a/records/unnamed/{cat_record}/mine") == "a"
  })
}

test "whatever stops a repair, what I had is kept, and a rerun finishes" {
  set_time_limit(120s)
  with_shoot(() => {
    write_file("b/{cat_copy}", "edited")
    result = simulate(() => run_command("one --to a --to b"))
    if each(true, false) { power_loss() }
    if result.stdout.contains("SAFE TO ERASE") { expect is_on_both_drives(cat_copy, "cat") }
    expect_all_safe(run_command(command))
    power_loss()

    // A power cut in the middle of a move can leave both names, and the file is then kept twice.
    kept = files_below("b/set-aside/")
    expect 1 <= kept.size <= 2 and kept.all(path => read_file(path) == "edited")
  })
}

// Drive a has a file of mine in the way of a copy, a record or the report, and lacks nothing else.
fn with_mine_at(path: Str, scene: fn()) {
  with_cat_stored(() => {
    write_file("a/{path}", "mine")
    write_file("b/{report_file}", cat_is_safe)
    scene()
  })
}

fn each_place() -> Text { each(cat_copy, "records/unnamed/{cat_record}", report_file) }

// Each file that was set aside is named, and none is said to be there that isn't.
fn expect_told(stderr: Str) {
  kept = (files_below("a/set-aside/") + files_below("b/set-aside/")).map(path => copy path[2..])
  for path in kept { expect stderr.contains(" in {path}\n") }
  for line in stderr.lines() {
    if line.cut_text(" is now in ").1 is some(path) { expect kept.has(path) }
  }
}

test "however a disk fails, I'm told of each file that's set aside" {
  set_time_limit(120s)
  with_mine_at(each_place(), () => {
    result = simulate(except: [:crash, :power_loss], () => run_command(reporting))
    expect_told(result.stderr)
  })
}

test "however soon a slow disk times out, I'm told of each file that's set aside" {
  with_mine_at(each_place(), () => {
    set_disk_fault(:slow(slow_sync))
    expect_told(run_command("{reporting} --timeout {slow_sync * each(1..10) + 100ms}").stderr)
  })
}

test "whenever I press Ctrl-C, I'm told of each file that's set aside" {
  set_time_limit(120s)
  with_mine_at(each_place(), () => expect_told(interrupt_reporting()))
}
