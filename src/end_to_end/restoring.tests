// Restoring a shoot from the drives.
import system
import tasks
import server/scenarios { CommandResult, main_host, power_loss, read_file, run_command, write_file }
import ../model { cat_copy, cat_line, cat_record, cat_tag, dog_copy, dog_tag, line_of, tag_of }
import ./machine {
  Obstacle, dd_commands, expect_cat_restored, files_below, is_on_both_drives, make_link, move,
  remove, restored_cat, restoring, set_mode, tree, with_cat_stored, with_shoot, write_files,
}

with scenarios

test "a shoot is restored from one drive, under the camera's names, and no other shoot is" {
  with_shoot(() => {
    owl = line_of("DCIM/IMG_9.JPG", "owl")
    write_files([
      ("one/DCIM/IMG_1.CR3", "raw cat"),
      ("one/DCIM/IMG_1.XMP", "five stars"),
      ("one/MISC/a\\b.CTG", ""),
      ("one/README", "at the top"),
      ("b/records/wedding/{dog_tag}.sha256", line_of("DCIM/IMG_1.JPG", "dog")),
      ("b/{dog_copy}", "dog"),
      ("b/records/birds/{tag_of(owl)}.sha256", owl),
      ("b/originals/DCIM/IMG_9-{tag_of("owl")}.JPG", "owl"),
      ("b/records/wedding/.DS_Store", "x"),
      ("out/mine", "mine"),
    ])

    expect run_command("one --to a --to b --shoot wedding").stdout
      == "one: SAFE TO ERASE: 5 files verified on both drives\n"
    drive = tree("b")
    tag = "0d3dd5c6c8c5589c9e4910bff9f56827"
    for _ in 0..2 {
      result = run_command("--restore wedding --from b --into out")
      expect result.exit_code == 0 and not result.stderr.contains("warning")
      expect result.stdout
        == "{tag}: RESTORED: 5 files verified\n{dog_tag}: RESTORED: 1 file verified\n"
      expect tree("out/{tag}") == tree("one") and tree("out/{dog_tag}") == tree("two")
      expect files_below("out/").size == 7 and tree("b") == drive
    }

    result = run_command(restoring)
    expect result.exit_code == 2 and result.stdout == "" and result.stderr.contains("no records")
  })
}

test "what one drive lacks or has damaged comes from the other" {
  with_shoot(() => {
    record =
      line_of("DCIM/A.JPG", "ant") + line_of("DCIM/B.JPG", "bee") + line_of("DCIM/C.JPG", "cow")
    tag = "65b2afc276e166c36d1a120bba59babd"
    write_files([
      ("a/records/trip/{tag}.sha256", record[..75]),
      ("a/originals/DCIM/A-{tag_of("ant")}.JPG", "art"),
      ("a/originals/DCIM/B-{tag_of("bee")}.JPG", "bee"),
      ("b/records/trip/{tag}.sha256", record),
      ("b/originals/DCIM/A-{tag_of("ant")}.JPG", "ant"),
      ("b/originals/DCIM/C-{tag_of("cow")}.JPG", "cow"),
      ("out/mine", "mine"),
    ])

    drives = (tree("a"), tree("b"))
    result = run_command("--restore trip --from a --from b --into out")
    expect result.exit_code == 0 and result.stdout == "{tag}: RESTORED: 3 files verified\n"
    expect ["A", "B", "C"].map(name => read_file("out/{tag}/DCIM/{name}.JPG") else "")
      == ["ant", "bee", "cow"]
    expect result.stderr.lines().filter(line => line.starts_with("passed over")) == [
      "passed over a/records/trip/{tag}.sha256: it's damaged",
      "passed over a/originals/DCIM/A-{tag_of("ant")}.JPG: it's damaged",
      "passed over a/originals/DCIM/C-{tag_of("cow")}.JPG: there's no such file",
    ]

    expect (tree("a"), tree("b")) == drives
  })
}

test "bad copies, bad records and my own files each leave a card incomplete" {
  with_shoot(() => {
    tag = "881ba41914ed75253109cf861eb55d15"
    files = [
      ("A.CR3", "raw ant"),
      ("A.JPG", "ant"),
      ("B.CR3", "raw bee"),
      ("B.JPG", "bee"),
      ("B.XMP", "one star"),
    ]
    write_files([
      (
        "a/records/trip/{tag}.sha256",
        files.map(((name, contents)) => line_of("DCIM/{name}", contents)).join(""),
      ),
      ("a/originals/DCIM/A-{tag_of("raw ant")}.CR3", "raw art"),
      ("a/originals/DCIM/B-{tag_of("bee")}.JPG", "bee"),
      ("a/originals/DCIM/B-{tag_of("one star")}.XMP", "one star"),
      ("a/records/trip/9bcbf5cd1c24d9c1c675f4990639c3e8.sha256", line_of("DCIM/C.JPG", "cow")),
      ("a/originals/DCIM/C-{tag_of("cow")}.JPG", "cow"),
      ("a/originals/DCIM/D-{tag_of("dog")}.JPG", "dog"),
      ("a/records/trip/d8899d69b0e716a3a690bda57db2e47b.sha256", line_of("../E.JPG", "eel")),
      ("a/E-{tag_of("eel")}.JPG", "eel"),
      ("out/{tag}/DCIM/A.JPG", "ant"),
      ("out/{tag}/DCIM/B.XMP", "five stars"),
    ])

    result = run_command("--restore trip --from a --into out")
    expect result.exit_code == 1
    expect result.stdout.lines() == [
      "{tag}: INCOMPLETE: only 2 of 5 files verified",
      "  no good copy (DCIM/A.CR3 and 1 more)",
      "  something else is in the way (DCIM/B.XMP)",
      "9bcbf5cd1c24d9c1c675f4990639c3e8: INCOMPLETE: no good record",
      "d8899d69b0e716a3a690bda57db2e47b: INCOMPLETE: no good record",
    ]

    expect files_below("out/").sorted().map(path => read_file(path) else "")
      == ["ant", "bee", "five stars"]
  })
}

test "whatever is in a file's way stays untouched, and nothing is written through a link" {
  with_cat_stored(() => {
    write_file("out/{cat_tag}/mine", "mine")
    write_file("elsewhere/mine", "mine")
    obstacle = each(Obstacle.all)
    if obstacle is :link | :dead_link { write_file("out/{cat_tag}/DCIM/cat", "cat") }
    match obstacle {
      :edited => write_file(restored_cat, "edited")
      :folder => write_file("{restored_cat}/mine", "cat")
      :link => make_link("cat", restored_cat)
      :dead_link => make_link("../../../elsewhere/new", restored_cat)
      :file_above => write_file("out/{cat_tag}/DCIM", "mine")
      :link_above => make_link("../../elsewhere", "out/{cat_tag}/DCIM")
      :link_at_top => {
        remove("out/{cat_tag}")
        make_link("../elsewhere", "out/{cat_tag}")
      }
    }

    before = main_host().edit_disk(disk => copy disk.files)
    result = run_command(restoring)
    expect result.exit_code == 1
    expect result.stdout.lines() == [
      "{cat_tag}: INCOMPLETE: only 0 of 1 file verified",
      "  something else is in the way (DCIM/IMG_1.JPG)",
    ]

    expect main_host().edit_disk(disk => copy disk.files) == before
  })
}

test "a link on a drive isn't followed, even to a good copy" {
  with_cat_stored(() => {
    linked = each("a/{cat_copy}", "a/originals/DCIM", "a/records/unnamed/{cat_record}")
    move(system.any_path(linked), system.any_path("{linked}.moved"))
    make_link(system.any_path("{linked.cut_last('/').1 else ""}.moved"), linked)
    result = run_command(restoring)
    expect_cat_restored(result)
    expect result.stderr.contains("passed over {linked}")
  })
}

test "a file of mine that can't be read stays, and doesn't count" {
  with_cat_stored(() => {
    write_file(restored_cat, "cat")
    set_mode(restored_cat, 0)
    expect run_command(restoring).stdout.lines() == [
      "{cat_tag}: INCOMPLETE: only 0 of 1 file verified",
      "  can't read out: {system.FsError.denied} (DCIM/IMG_1.JPG)",
    ]

    expect files_below("out/").size == 2
  })
}

test "a restored file is dropped from memory before it's read back, as a draft or on a rerun" {
  with_cat_stored(() => {
    for dropped in ["out/.offload-drafts/", restored_cat] {
      earlier = Exec.calls.size
      expect_cat_restored(run_command(restoring))
      expect dd_commands(earlier).count(told => told.contains("if=./{dropped}")) == 1
    }
  })
}

test "whatever stops a restore, no part of a file passes for a whole, and a rerun finishes" {
  set_time_limit(120s)
  with_cat_stored(() => {
    drives = (tree("a"), tree("b"))
    result = simulate(() => run_command(restoring))
    power_loss()
    expect read_file(restored_cat) is none | some("cat")
    if result.stdout.contains("RESTORED") { expect read_file(restored_cat) == "cat" }
    if result.exit_code == 0 { expect_cat_restored(result) }
    expect_cat_restored(run_command(restoring))
    expect (tree("a"), tree("b")) == drives and read_file("out/mine") == "mine"
  })
}

test "of two restores into one folder at once, each either finishes or is refused" {
  set_time_limit(120s)
  with_cat_stored(() => {
    results = simulate(only: [], () => tasks.map_index(2, _ => run_command(restoring)))
    expect results.any(result => result.exit_code == 0)
    for result in results {
      if result.exit_code == 2 {
        expect result.stderr.contains("out: another run is using it")
      } else {
        expect_cat_restored(result)
      }
    }
  })
}

test "a card that has gained a picture gets another record, and each record is restored" {
  with_shoot(() => {
    write_files([
      ("one/DCIM/IMG_2.JPG", "fox"),
      ("a/records/trip/{cat_record}", cat_line),
      ("a/{cat_copy}", "cat"),
      ("out/mine", "out"),
    ])

    tag = "bdfe977da2f8c26eec9d86a4270070d1"
    offloaded = run_command("one --to a --to b --shoot trip --report records/trip/offload.txt")
    expect offloaded.exit_code == 0
    expect offloaded.stdout == "one: SAFE TO ERASE: 2 files verified on both drives\n"
    expect offloaded.stderr.contains("records/trip/{tag}.sha256: verified")
    expect is_on_both_drives(
      "records/trip/{tag}.sha256",
      cat_line + line_of("DCIM/IMG_2.JPG", "fox"),
    )
    expect is_on_both_drives("records/trip/offload.txt", offloaded.stdout)
    expect read_file("a/records/trip/{cat_record}") == cat_line

    restored = run_command("--restore trip --from b --from a --into out")
    expect restored.exit_code == 0
    expect restored.stdout
      == "{cat_tag}: RESTORED: 1 file verified\n{tag}: RESTORED: 2 files verified\n"
    expect restored.stderr.contains("passed over b/records/trip/{cat_record}: there's no such file")

    refused = run_command("--restore trip --from a --from b --into b/originals")
    expect refused.exit_code == 2 and refused.stdout == ""
    expect refused.stderr.contains("must be separate folders")
  })
}

test "a drive with a file in place of the shoot's folder stops the restore" {
  with_cat_stored(() => {
    remove("b/records/unnamed")
    write_file("b/records/unnamed", "a file")
    expect run_command(restoring) == CommandResult {
      exit_code: 2,
      stderr: "offload: can't read b: it isn't a folder (records/unnamed)\n",
    }
  })
}

test "a file of mine that has a folder's name costs only the files in that folder" {
  with_shoot(() => {
    tag = "8978db6d5375b3598c8c7f547c68023e"
    record =
      line_of("DCIM/A.JPG", "ant") + line_of("DCIM/B.JPG", "bee") + line_of("MISC/C.CTG", "cow")
    write_files([
      ("a/records/trip/{tag}.sha256", record),
      ("a/originals/DCIM/A-{tag_of("ant")}.JPG", "ant"),
      ("a/originals/DCIM/B-{tag_of("bee")}.JPG", "bee"),
      ("a/originals/MISC/C-{tag_of("cow")}.CTG", "cow"),
      ("out/{tag}/DCIM", "mine"),
    ])

    result = run_command("--restore trip --from a --into out")
    expect result.exit_code == 1
    expect result.stdout.lines() == [
      "{tag}: INCOMPLETE: only 1 of 3 files verified",
      "  something else is in the way (DCIM/A.JPG and 1 more)",
    ]

    expect read_file("out/{tag}/DCIM") == "mine" and read_file("out/{tag}/MISC/C.CTG") == "cow"
  })
}
