// What the command line may say, and how a run is refused.
import server/scenarios { main_host, run_command, write_file }
import ../model { cat_copy, cat_line, cat_record }
import ./machine {
  command, files_below, is_on_both_drives, reporting, restoring, with_cat_stored, with_shoot,
}

with scenarios

test "a shoot's name may begin with a dash" {
  with_shoot(() => {
    expect run_command("one --to a --to b --shoot -x").exit_code == 0
    expect is_on_both_drives("records/-x/{cat_record}", cat_line)
  })
}

test "a run that can't begin says why, and exits with 2" {
  with_shoot(() => {
    for (arguments, message) in [
      ("--to a --to b", "CARD"),
      ("one --to a", "--to: must be given twice"),
      ("one --to a --to a", "a and a must be separate folders"),
      ("one --to a --to one", "one and one must be separate folders"),
      ("three --to a --to b", "three: no such file or folder"),
      ("one --to a --to c", "c: no such file or folder"),
      ("{command} --report {"x".repeat(2001)}", "offload: --report: a path of over 2,000 bytes"),
      ("{command} --memory lots", "--memory must be a size"),
      ("{command} --memory 639K", "--memory must be at least 320K for each card"),
      ("{command} --timeout 0s", "--timeout: must be more than zero"),
      ("{command} --shoot ../wedding", "--shoot must be 1 to 64"),
      ("{command} --shoot=", "--shoot"),
      ("{command} --attempts 0", "--attempts"),
      ("{command} --max-stalls 0", "--max-stalls"),
    ] {
      result = run_command(arguments)
      expect result.exit_code == 2 and result.stdout == ""
      expect result.stderr.contains(message)
    }
  })
}

test "a restore that can't begin says why, exits with 2, and restores nothing" {
  with_cat_stored(() => {
    write_file("c/records/unnamed", "a file")
    for (arguments, message) in [
      ("{restoring} one", "can't be mixed"),
      ("{restoring} --to one", "can't be mixed"),
      ("{restoring} --shoot unnamed", "can't be mixed"),
      ("{command} --from c", "can't be mixed"),
      ("{command} --into out", "can't be mixed"),
      ("{command} --restore unnamed", "can't be mixed"),
      ("--from a --into out", "--restore is needed"),
      ("--restore unnamed --into out", "--from: must be given once or twice"),
      ("{restoring} --from one", "--from: must be given once or twice"),
      ("--restore unnamed --from a", "--into is needed"),
      ("--restore ../unnamed --from a --into out", "--restore must be 1 to 64"),
      ("{restoring} --memory 319K", "--memory must be at least 320K"),
      ("--restore unnamed --from a --from d --into out", "d: no such file or folder"),
      ("--restore unnamed --from a --into d", "d: no such file or folder"),
      ("--restore unnamed --from a --from a --into out", "must be separate folders"),
      ("--restore unnamed --from a --from b --into b/originals", "must be separate folders"),
      ("--restore unnamed --from a --into .", "must be separate folders"),
      ("--restore unnamed --from a --from c --into out", "can't read c: "),
      ("--restore trip --from a --from b --into out", "no records"),
    ] {
      result = run_command(arguments)
      expect result.exit_code == 2 and result.stdout == ""
      expect result.stderr.contains(message)
      expect files_below("out/") == ["out/mine"]
    }
  })
}

test "a bad --report is refused before anything is changed" {
  with_cat_stored(() => {
    before = main_host().edit_disk(disk => copy disk.files)
    for arguments in [
      "{command} --report ''",
      "{command} --report",
      "{command} --report --attempts=2",
      "{command} --report ../one/offload.txt",
      "{command} --report /offload.txt",
      "{command} --report jobs/",
      "{command} --report {cat_copy}",
      "{command} --report records/unnamed/{cat_record}",
      "{command} --report .offload-drafts/offload.txt",
      "--restore unnamed --from a --into out --report restored.txt",
      "{reporting} --restore unnamed",
    ] {
      result = run_command(arguments)
      expect result.exit_code == 2 and result.stdout == "" and result.stderr.contains("--report")
      expect main_host().edit_disk(disk => copy disk.files) == before
    }
  })
}
