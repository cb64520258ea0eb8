// Offloading cards, whatever stops the run.
import tasks
import server/scenarios { CommandResult, main_host, power_loss, read_file, run_command, write_file }
import ../model { cat_copy, cat_line, cat_record, dog_copy, tag_of }
import ./machine {
  command, expect_all_safe, expect_mine_untouched, files_below, is_on_both_drives, make_link,
  with_shoot,
}

with scenarios

test "two pictures with one name both survive, in any order of cards and drives" {
  with_shoot(() => {
    result = run_command(command)
    expect_all_safe(result)
    expect result.stderr.contains("one: 1/1 DCIM/IMG_1.JPG: verified\n")
    expect_all_safe(run_command("two one --to b --to a"))
  })
}

// Checks a run that may have been killed, or met a power cut or a failing disk at any point.
fn expect_honest(result: CommandResult) {
  power_loss()
  expect_mine_untouched()
  if result.stdout.contains("one: SAFE") {
    expect is_on_both_drives(cat_copy, "cat")
    expect is_on_both_drives("records/unnamed/{cat_record}", cat_line)
  }

  if result.stdout.contains("two: SAFE") { expect is_on_both_drives(dog_copy, "dog") }
  if result.exit_code == 0 { expect_all_safe(result) }
  for path in files_below("a/originals/") + files_below("b/originals/") {
    expect (path[2..], read_file(path) else "") is (model.cat_copy, "cat") | (model.dog_copy, "dog")
  }
}

test "whatever stops a run, no part of a file passes for a whole, and a rerun finishes" {
  set_time_limit(120s)
  with_shoot(() => {
    expect_honest(simulate(() => run_command(command)))
    expect_all_safe(run_command(command))
    expect files_below("a/.offload-drafts/") + files_below("b/.offload-drafts/") == []
  })
}

test "what a rerun finds after a kill is made to outlast a power cut" {
  set_time_limit(120s)
  with_shoot(() => {
    _ = simulate(except: [:power_loss], () => run_command(command))
    result = run_command(command)
    power_loss()
    expect_all_safe(result)
  })
}

test "whatever stops a file between its chunks, no part of it passes for the whole" {
  set_time_limit(120s)
  movie = "frame".repeat(14_000)
  path = "originals/CLIP-{tag_of(movie)}.MP4"
  with_shoot(() => {
    write_file("three/CLIP.MP4", movie)
    result = simulate(() => run_command("three --to a --to b --memory 320K"))
    power_loss()
    if result.stdout.contains("SAFE TO ERASE") { expect is_on_both_drives(path, movie) }
    for named in files_below("a/originals/") + files_below("b/originals/") {
      expect named[2..] == path and read_file(named) == movie
    }

    expect run_command("three --to a --to b").exit_code == 0 and is_on_both_drives(path, movie)
  })
}

test "on a disk like exFAT, names that differ only in case both survive" {
  with_shoot(() => {
    write_file("three/dcim/img_1.jpg", "bird")
    write_file("four/dcim/img_1.jpg", "cat")
    main_host().edit_disk(disk => {
      disk.ignores_case = true
      disk.supports_links = false
      disk.supports_new_renames = false
    })

    for cards in ["one two three four", "four three two one"] {
      expect run_command("{cards} --to a --to b").exit_code == 0
      for drive in ["a", "b"] {
        pictures = files_below("{drive}/originals/").filter_map(path => read_file(path))
        expect pictures.sorted() == ["bird", "cat", "dog"]
        expect files_below("{drive}/set-aside/") == []
      }
    }
  })
}

test "of two runs at once, each either finishes or is refused" {
  set_time_limit(120s)
  with_shoot(() => {
    results = simulate(only: [], () => tasks.map_index(2, _ => run_command(command)))
    expect results.any(result => result.exit_code == 0)
    for result in results {
      if result.exit_code == 2 {
        expect result.stderr.contains("another run is using it")
      } else {
        expect_all_safe(result)
      }
    }
  })
}

test "one card that isn't safe gives exit code 1, wherever it is on the command line" {
  with_shoot(() => {
    write_file("odd/A.JPG", "bird")
    make_link("A.JPG", "odd/B.JPG")
    result = run_command("{each("odd one two", "one odd two", "one two odd")} --to a --to b")
    expect result.exit_code == 1
    expect result.stdout.lines().sorted() == [
      "  a link or a special file can't be copied (B.JPG)",
      "odd: DO NOT ERASE: not everything on it could be checked",
      "one: SAFE TO ERASE: 1 file verified on both drives",
      "two: SAFE TO ERASE: 1 file verified on both drives",
    ]
  })
}

test "two drives on one disk get a warning" {
  with_shoot(() => {
    expect run_command(command).stderr.contains("warning: both drives are on the same disk")
    main_host().edit_disk(disk => disk.mount("b"))
    expect not run_command(command).stderr.contains("warning")
  })
}

test "a full disk is reported, and the card isn't safe" {
  with_shoot(() => {
    write_file("one/DCIM/MOVIE.MP4", List.filled(100_000, u8(1)))
    main_host().edit_disk(disk => { disk.free_bytes = 50_000 })
    result = run_command("one --to a --to b")
    expect result.exit_code == 1
    expect result.stdout.lines()[0]
      == "one: DO NOT ERASE: only 1 of 2 files verified on both drives"
    expect result.stdout.contains("  can't write to a: the disk is full (DCIM/MOVIE.MP4)\n")
  })
}
