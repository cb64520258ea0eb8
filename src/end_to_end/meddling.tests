// Cards and copies that someone changes during a run.
import exec
import file_details
import io
import system
import server/scenarios { main_host, read_file, run_command, start_command, wait, write_file }
import ../model { cat_copy }
import ./machine { files_below, is_on_both_drives, make_link, move, remove, with_shoot }

with scenarios

// With this, a run takes a second to begin, and three for each new file.
fn slow_dd() -> exec.Script { exec.Script { steps: [:sleep(1s)] } }

test "a card that's swapped for another during the run isn't safe" {
  with_shoot(dd: slow_dd(), () => {
    process = start_command("one --to a --to b")
    wait(1.5s)
    move("one", "elsewhere")
    write_file("one/DCIM/IMG_1.JPG", "bird")
    expect process.wait_for_exit(1m) == 1
    expect process.stdout().starts_with("one: DO NOT ERASE")
  })
}

test "a drive that's swapped for another during the run doesn't count" {
  with_shoot(dd: slow_dd(), () => {
    process = start_command("one --to a --to b")
    wait(2.5s)
    move("b", "elsewhere")
    write_file("b/mine", "b")
    expect process.wait_for_exit(1m) == 1
    expect process.stdout().lines() == [
      "one: DO NOT ERASE: only 0 of 1 file verified on both drives",
      "  can't read b: it has changed since it was read (DCIM/IMG_1.JPG)",
    ]
  })
}

// Does what `cp -p` does, with a picture of the same size and time.
fn overwrite_quietly(path: Path, contents: Str) {
  main_host().run_function(() => {
    {
      file = io.open_to_write(path)
      before = file.stat()
      file.write_at(0, contents)
      file_details.set_times(path, before.modified, before.modified)
      expect file.stat() == before
    } catch e {
      panic("{e}")
    }
  })
}

test "a card isn't safe if a picture changes after it's copied, though its size and time don't" {
  with_shoot(dd: slow_dd(), () => {
    process = start_command("one --to a --to b")
    wait(3.5s)
    overwrite_quietly("one/DCIM/IMG_1.JPG", "owl")
    expect process.wait_for_exit(1m) == 1
    expect process.stdout() == "one: DO NOT ERASE: it changed while it was being copied\n"
  })
}

type Meddling = add | edit_picture | edit_quietly | move_in | move_over | swap_folder | swap_card

// Each of these leaves the card with a picture that it didn't have.
fn meddle(meddling: Meddling) {
  match meddling {
    :add => write_file("one/DCIM/IMG_0.JPG", "bird")
    :edit_picture => write_file("one/DCIM/IMG_1.JPG", "bird")
    :edit_quietly => overwrite_quietly("one/DCIM/IMG_1.JPG", "owl")
    :move_in => move("two/DCIM/IMG_1.JPG", "one/DCIM/IMG_3.JPG")
    :move_over => move("two/DCIM/IMG_1.JPG", "one/DCIM/IMG_1.JPG")  // Its size and time match.
    :swap_folder | :swap_card => {
      move(if meddling is :swap_card { "one" } else { "one/DCIM" }, "elsewhere")
      for name in ["IMG_1", "IMG_2"] { write_file("one/DCIM/{name}.JPG", "new {name}") }
    }
  }
}

test "whatever is done to a card, and whenever, erasing it once it's safe loses nothing" {
  with_shoot(dd: slow_dd(), () => {
    write_file("one/DCIM/IMG_2.JPG", "fox")
    process = start_command("one --to a --to b")
    wait(0.5s + 1s * each(0..7))
    expect process.stdout() == ""
    meddle(each(Meddling.all))
    if process.wait_for_exit(1m) != 0 {
      expect process.stdout().starts_with("one: DO NOT ERASE")
      return
    }

    for drive in ["a", "b"] {
      copies = files_below("{drive}/originals/").map(path => read_file(path))
      for path in files_below("one/") { expect copies.has(read_file(path)) }
    }
  })
}

// Calls `meddle` while the second of two pictures is being copied, and returns the verdict.
fn offload_two_pictures(meddle: fn()) -> List<Text> {
  write_file("one/MISC/IMG_2.JPG", "fox")
  process = start_command("one --to a --to b")
  wait(4.5s)
  expect is_on_both_drives(cat_copy, "cat") and process.stdout() == ""
  meddle()
  expect process.wait_for_exit(1m) == 1
  process.stdout().lines().map(line => copy line)
}

test "a card isn't safe if both copies of a picture are removed during the run" {
  with_shoot(dd: slow_dd(), () => {
    verdict = offload_two_pictures(() => {
      for drive in ["a", "b"] { remove("{drive}/{cat_copy}") }
    })

    expect verdict == [
      "one: DO NOT ERASE: only 1 of 2 files verified on both drives",
      "  a file on a changed or went missing (DCIM/IMG_1.JPG)",
      "  a file on b changed or went missing (DCIM/IMG_1.JPG)",
    ]

    expect run_command("one --to a --to b").exit_code == 0 and is_on_both_drives(cat_copy, "cat")
  })
}

type Loss =
  | removed
  | cut
  | grown
  | now_a_link
  | now_a_folder
  | folder_removed
  | folder_linked
  | folder_now_a_file

fn inflict(loss: Loss, drive: Str) {
  path = "{drive}/{cat_copy}"
  folder = "{drive}/originals/DCIM"
  match loss {
    :removed => remove(path)
    :cut => write_file(path, "ca")
    :grown => write_file(path, "cats")
    :now_a_link => {
      move(system.any_path(path), system.any_path("{folder}/cat"))  // The link is 3 bytes long too.
      make_link("cat", path)
    }
    :now_a_folder => {
      remove(path)
      write_file("{path}/cat", "cat")
    }
    :folder_removed => remove(folder)
    :folder_linked => {
      move(system.any_path(folder), system.any_path("{drive}/originals/moved"))
      make_link("moved", folder)
    }
    :folder_now_a_file => {
      remove(folder)
      write_file(folder, "cat")
    }
  }
}

test "whatever becomes of a copy during the run, it counts only as a regular file of its size" {
  with_shoot(dd: slow_dd(), () => {
    drive = each("a", "b")
    expect offload_two_pictures(() => inflict(each(Loss.all), drive)) == [
      "one: DO NOT ERASE: only 1 of 2 files verified on both drives",
      "  a file on {drive} changed or went missing (DCIM/IMG_1.JPG)",
    ]
  })
}
