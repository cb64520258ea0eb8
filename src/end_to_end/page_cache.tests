// How dd is used to drop files from the system's memory while offloading.
import exec
import server/scenarios { run_command }
import ../model { cat_copy, cat_record }
import ./machine { command, dd_commands, expect_all_safe, with_shoot }

with scenarios

test "dd is told to drop each file that's read, on the card and on each drive, and nothing more" {
  with_shoot(() => {
    trial = "dd iflag=nocache count=0"
    on_card = "{trial} if=./one/DCIM/IMG_1.JPG"
    result = run_command("one --to a --to b")
    expect result.exit_code == 0
    expect result.stdout == "one: SAFE TO ERASE: 1 file verified on both drives\n"

    // A new copy or record is read back under its draft's name.
    first_run = dd_commands(0)
    expect first_run.size == 7 and first_run[0] == trial and first_run[5..] == [on_card, on_card]
    for index, drive in ["a", "a", "b", "b"] {
      told = first_run[index + 1]
      name = told.strip_prefix("{trial} if=./{drive}/.offload-drafts/") else panic("{told}")
      expect name.size == 32 + ".part".size and name.ends_with(".part")
    }

    expect run_command("one --to a --to b").exit_code == 0
    expect dd_commands(7) == [
      trial,
      "{trial} if=./a/{cat_copy}",
      "{trial} if=./a/records/unnamed/{cat_record}",
      "{trial} if=./b/{cat_copy}",
      "{trial} if=./b/records/unnamed/{cat_record}",
      on_card,
    ]
  })
}

test "without GNU dd there's a warning, and the copies are still checked" {
  with_shoot(dd: each(exec.Script { runnable: false }, exec.Script { code: 1 }), () => {
    result = run_command(command)
    expect_all_safe(result)
    expect result.stderr.contains("warning: without GNU dd")
  })
}

test "a dd that's slow to answer at first isn't taken for a missing one" {
  with_shoot(() => {
    Exec.register_once("dd", exec.Script { steps: [:sleep(1m)] })
    result = run_command(command)
    expect_all_safe(result)
    expect not result.stderr.contains("without GNU dd")
  })
}

test "a file that can't be dropped from memory doesn't count as verified" {
  with_shoot(() => {
    dd = each(exec.Script { code: 1 }, exec.Script { steps: [:sleep(24h)], ignores_signals: true })
    Exec.register("dd", dd, ["if=./two/DCIM/IMG_1.JPG"])
    result = run_command(command)
    expect result.exit_code == 1
    expect result.stdout.contains("one: SAFE") and result.stdout.contains("two: DO NOT ERASE")
  })
}
