// Saving the verdicts on the drives, with --report.
import system
import tasks
import server/scenarios {
  power_loss, read_file, run_command, set_disk_fault, start_command, wait, write_file,
}
import ../model { cat_record }
import ./machine {
  Obstacle, cat_is_safe, expect_mine_untouched, files_below, interrupt_reporting, is_on_both_drives,
  make_link, path_of, remove, report_file, reporting, tree, with_cat_stored, with_shoot,
  write_files,
}

with scenarios

// Offloads a folder and restores it. The tag that's printed depends on the folder's every byte.
fn round_trip(folder: Str, from: Str) -> Text {
  write_files([("c/mine", "c"), ("d/mine", "d"), ("out/mine", "out")])
  offloaded = run_command("{folder} --to c --to d --shoot paper")
  expect offloaded.exit_code == 0
  expect offloaded.stdout == "{folder}: SAFE TO ERASE: 1 file verified on both drives\n"

  restored = run_command("--restore paper --from {from} --into out")
  expect restored.exit_code == 0
  restored.stdout
}

test "the verdicts are saved at the path on both drives" {
  with_shoot(() => {
    write_file("one/DCIM/IMG_1.CR3", "raw cat")
    result = run_command("{reporting} --shoot smith")
    expect result.exit_code == 0 and not result.stderr.contains("report not saved")
    expect result.stdout == "one: SAFE TO ERASE: 2 files verified on both drives\n"
    expect is_on_both_drives(report_file, result.stdout)
    expect round_trip("b/jobs", "c")
      == "9b18304b05507fe4f054a37b8bc25175: RESTORED: 1 file verified\n"
  })
}

test "a card that isn't safe is reported with its reasons, and a rerun's verdict takes its place" {
  with_shoot(() => {
    write_file("a/records/unnamed/{cat_record}/mine", "a")
    arguments = "one --to a --to b --report paperwork/day-1.txt"
    first = run_command(arguments)
    expect first.exit_code == 1
    expect first.stdout.lines() == [
      "one: DO NOT ERASE: its record isn't on both drives",
      "  can't write to a: it already exists (records/unnamed/{cat_record})",
    ]

    expect is_on_both_drives("paperwork/day-1.txt", first.stdout)
    expect round_trip("a/paperwork", "d")
      == "c91d8c937e6376ffdc37f4dcb28c989f: RESTORED: 1 file verified\n"

    remove("a/records/unnamed/{cat_record}")
    for notices in [2, 0] {
      rerun = run_command(arguments)
      expect rerun.exit_code == 0 and is_on_both_drives("paperwork/day-1.txt", cat_is_safe)
      expect rerun.stderr.count("wasn't this run's report, and is now in set-aside/") == notices
      for drive in ["a", "b"] {
        expect files_below("{drive}/set-aside/").map(path => read_file(path))
          == [some(first.stdout)]
      }
    }
  })
}

test "a report is saved at any depth, even the top of a drive, and a file that's there is kept" {
  with_shoot(() => {
    path = each("offload.txt", ".hidden", "x/y/z/offload", "records/unnamed/offload.txt")
    write_file("a/{path}", "pasted")
    expect not run_command("one --to a --to b --report {path}").stderr.contains("report not saved")
    power_loss()
    expect is_on_both_drives(path, cat_is_safe)
    expect files_below("a/set-aside/").map(kept => read_file(kept)) == [some("pasted")]
  })
}

test "I'm told where my file at the report's path went, however long that path is" {
  with_shoot(() => {
    path = each("jobs/r.txt", path_of(2000, "j"))
    write_file("a/{path}", "my own report")
    result = run_command("one --to a --to b --report {path}")
    expect result.exit_code == 0 and result.stdout == cat_is_safe
    [kept] = files_below("a/set-aside/") else panic("it wasn't set aside")
    expect result.stderr.contains("wasn't this run's report, and is now in {kept[2..]}\n")
  })
}

test "a report has the cards in the order of the command line, whichever finished first" {
  with_shoot(() => {
    set_disk_fault(:stalled("two/DCIM/IMG_1.JPG"))
    result = run_command("two {reporting}")
    stuck = "two: DO NOT ERASE: only 0 of 1 file verified on both drives\n"
      + "  can't read two: it timed out (DCIM/IMG_1.JPG)\n"
    expect result.stdout == cat_is_safe + stuck
    expect is_on_both_drives(report_file, stuck + cat_is_safe)
  })
}

test "a run that doesn't begin, or is interrupted before its last verdict, saves no report" {
  with_shoot(() => {
    write_file("a/{report_file}", "earlier")
    expect run_command("missing {reporting}").exit_code == 2

    set_disk_fault(:stalled("two/DCIM/IMG_1.JPG"))
    process = start_command("two {reporting}")
    wait(5s)
    expect process.stdout() == cat_is_safe
    process.signal(:int)
    expect process.wait_for_exit(1s) == 130
    expect process.stderr().count("report not saved") == 2
    expect read_file("a/{report_file}") == "earlier" and files_below("b/jobs/") == []
  })
}

test "a report that can't be saved on a drive changes no verdict, and the other gets its own" {
  with_shoot(() => {
    (blocked, other) = each(("a", "b"), ("b", "a"))
    is_safe = each(true, false)
    if not is_safe { make_link("IMG_1.JPG", "one/DCIM/link") }
    without = run_command("one --to a --to b")
    expect without.exit_code == if is_safe { 0 } else { 1 }

    reason = match each(Obstacle.folder, :file_above, :link_above) {
      :folder => {
        write_file("{blocked}/{report_file}/mine", "mine")
        system.FsError.exists
      }
      :file_above => {
        write_file("{blocked}/jobs", "mine")
        system.FsError.not_folder
      }
      else => {
        make_link("../one", "{blocked}/jobs")
        system.FsError.link
      }
    }

    before = (tree(blocked), tree("one"))
    result = run_command(reporting)
    expect result.exit_code == without.exit_code and result.stdout == without.stdout
    [complaint] = result.stderr.lines().filter(line => line.contains("report not saved"))
      else panic("{result.stderr}")
    expect complaint.starts_with("offload: report not saved on {blocked}: ")
    expect complaint.ends_with("{reason}")
    expect read_file("{other}/{report_file}") == result.stdout
    expect (tree(blocked), tree("one")) == before
  })
}

test "a link at the report's path is set aside, and nothing is written through it" {
  with_shoot(() => {
    write_file("a/jobs/smith/mine", "mine")
    make_link("../../../one/DCIM/IMG_1.JPG", "a/{report_file}")
    expect run_command(reporting).stderr.count("is now in set-aside/") == 1
    expect is_on_both_drives(report_file, cat_is_safe)
    expect_mine_untouched()
  })
}

test "a drive that hangs on the report times out or yields to Ctrl-C, and doesn't delay the other" {
  with_shoot(() => {
    write_file("a/jobs/mine", "mine")
    set_disk_fault(:stalled("a/jobs"))
    process = start_command(reporting)
    wait(5s)
    expect process.stdout() == cat_is_safe and read_file("b/{report_file}") == cat_is_safe
    if each(true, false) {
      process.signal(:int)
      expect process.wait_for_exit(6s) == 130  // It hangs in the move, which gets 5 s to land.
      expect process.stderr().contains("report not saved on a: interrupted\n")
    } else {
      expect process.wait_for_exit(2m) == 0
      expect process.stderr().ends_with("report not saved on a: can't write to a: it timed out\n")
    }

    expect process.stderr().count("report not saved") == 1
  })
}

test "whatever stops a run, a report is whole and true, what I had is kept, and a rerun finishes" {
  set_time_limit(120s)
  with_cat_stored(() => {
    write_file("b/{report_file}", "pasted")
    result = simulate(() => run_command(reporting))
    power_loss()
    for drive in ["a", "b"] {
      saved = read_file("{drive}/{report_file}")
      if result.exit_code is 0 | 1 and not result.stderr.contains("report not saved on {drive}") {
        expect saved == result.stdout
      } else if saved is some(text) and text != "pasted" {
        expect text == result.stdout and not text.is_empty()
      }
    }

    if result.exit_code is 0 | 1 {
      expect (result.exit_code == 0) == (result.stdout == cat_is_safe)
    }

    expect run_command(reporting).exit_code == 0 and is_on_both_drives(report_file, cat_is_safe)
    expect files_below("b/set-aside/").any(path => read_file(path) == "pasted")
    expect_mine_untouched()
  })
}

test "of two runs at once, the report is all of one that finished, and the other's is kept" {
  set_time_limit(120s)
  with_shoot(() => {
    results = simulate(only: [], () => tasks.map(["one", "two"], card => {
      run_command("{card} --to a --to b --report {report_file}")
    }))

    finished = results.filter(result => result.exit_code == 0).map(result => result.stdout)
    expect finished.any(printed => is_on_both_drives(report_file, printed))
    kept = files_below("a/").filter(path => path.ends_with(report_file))
    expect kept.filter_map(path => read_file(path)).sorted() == finished
  })
}

test "whenever I press Ctrl-C, the new report is there, or nothing has changed and I'm told so" {
  set_time_limit(120s)
  with_cat_stored(() => {
    earlier = each(some("earlier"), none)
    for drive in ["a", "b"] {
      if earlier is some(text) { write_file("{drive}/{report_file}", text) }
    }

    stderr = interrupt_reporting()
    for drive in ["a", "b"] {
      saved = read_file("{drive}/{report_file}")
      if stderr.contains("report not saved on {drive}") {
        expect saved == earlier
      } else {
        // Ctrl-C may have come before the run began.
        expect saved == if stderr.contains("verified") { some(cat_is_safe) } else { earlier }
      }
    }
  })
}
