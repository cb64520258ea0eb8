// The limit of 2,000 bytes on a path. test/long_paths.py tries it on the real system.
import server/scenarios { main_host, read_file, run_command, write_file }
import ../model { cat_copy, line_of, tag_of }
import ./machine {
  command, files_below, is_on_both_drives, path_of, with_cat_stored, with_shoot, write_files,
}

with scenarios

test "a path of 2,000 bytes on a card is saved on a drive whose own is as long, and restored" {
  with_shoot(() => {
    drive = path_of(2000, "b")
    write_files([("{drive}/mine", "b"), ("out/mine", "out")])
    write_file("one/{path_of(2000, "d", ".JPG")}", "dog")
    result = run_command("one --to a --to {drive}")
    expect result.exit_code == 0
    expect result.stdout == "one: SAFE TO ERASE: 2 files verified on both drives\n"

    restored = run_command("--restore unnamed --from {drive} --into out")
    expect restored.exit_code == 0
    expect restored.stdout == "e61c74a9012402b6ee61c643705e0a9b: RESTORED: 2 files verified\n"
  })
}

test "a longer path keeps its card from being safe, and the rest is still copied" {
  with_shoot(() => {
    path = path_of(2001, "d", ".JPG")
    write_file("one/{path}", "dog")
    result = run_command("one --to a --to b")
    expect result.exit_code == 1
    expect result.stdout.lines() == [
      "one: DO NOT ERASE: not everything on it could be checked",
      "  a path is too long ({path})",
    ]
    expect files_below("a/").sorted() == ["a/mine", "a/{cat_copy}"]
    expect is_on_both_drives(cat_copy, "cat")
  })
}

test "a folder or a report's path of over 2,000 bytes is refused before anything is changed" {
  with_cat_stored(() => {
    long = path_of(2001, "b")
    write_files([("{long}/mine", "mine"), ("a/.offload-drafts/old.part", "")])
    before = main_host().edit_disk(disk => copy disk.files)
    for arguments in [
      "one {long} --to a --to b",
      "one --to {long} --to b",
      "one --to a --to {long}",
      "one --to a --to {"./".repeat(1000)}b",
      "{command} --report {long}",
      "{command} --report {"é/".repeat(667)}r",
      "--restore unnamed --from a --from {long} --into out",
      "--restore unnamed --from a --into {long}",
    ] {
      result = run_command(arguments)
      expect result.exit_code == 2 and result.stdout == "" and result.stderr.contains("too long")
      expect main_host().edit_disk(disk => copy disk.files) == before
    }
  })
}

test "a record with a longer path is still restored" {
  with_shoot(() => {
    tag = "7b32a5bb98d35dd52a711fc242f3ff30"
    path = path_of(2001, "d", ".JPG")
    write_files([
      ("a/records/old/{tag}.sha256", line_of(path, "owl")),
      ("a/originals/{path.trim_suffix(".JPG")}-{tag_of("owl")}.JPG", "owl"),
      ("out/mine", "out"),
    ])

    result = run_command("--restore old --from a --into out")
    expect result.exit_code == 0 and result.stdout == "{tag}: RESTORED: 1 file verified\n"
    expect read_file("out/{tag}/{path}") == "owl"
  })
}
