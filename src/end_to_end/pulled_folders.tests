// Cards, drives and folders that go missing during a run.
import exec
import system
import server/scenarios { CommandResult, run_command, start_command, wait, write_file }
import ./machine { files_below, move, restoring, with_shoot }

with scenarios

// Starts a command, and moves these folders away once it has done 10 of 100 files.
fn run_and_pull(arguments: Str, folders: [Text]) -> CommandResult {
  process = start_command(arguments)
  while not process.stderr().contains(" 10/100 ") { wait(10ms) }
  for folder in folders {
    move(system.any_path(folder), system.any_path("{folder}.gone"))
  }

  exit_code = process.wait_for_exit(10s) else panic("it kept me waiting")
  CommandResult { exit_code, stdout: process.stdout() }
}

// Each file then takes some tens of milliseconds.
fn with_full_card(scene: fn()) {
  with_shoot(dd: exec.Script { steps: [:sleep(10ms)] }, () => {
    for n in 0..100 { write_file("full/DCIM/{n.zero_pad(2)}.JPG", "{n}") }
    scene()
  })
}

test "a pulled card or drive is named within seconds, and a healthy drive gets its copies" {
  set_time_limit(120s)
  with_full_card(() => {
    pulled = each("full", "a")
    result = run_and_pull("full --to a --to b", [pulled])
    expect result.exit_code == 1 and result.stdout.starts_with("full: DO NOT ERASE: only 1")
    expect result.stdout.contains("\n  can't read {pulled}: no such file or folder (")
    if pulled == "a" { expect files_below("b/originals/").size == 100 }
  })
}

test "a restore goes on from the other drive, or ends within seconds, when a folder is pulled" {
  set_time_limit(120s)
  with_full_card(() => {
    write_file("out/mine", "mine")
    expect run_command("full --to a --to b").exit_code == 0
    if each(true, false) {
      expect run_and_pull(restoring, ["a"]).stdout.ends_with(": RESTORED: 100 files verified\n")
    } else {
      result = run_and_pull(restoring, ["out"])
      expect result.exit_code == 1
      expect result.stdout.contains("\n  can't read out: no such file or folder (")
    }
  })
}
