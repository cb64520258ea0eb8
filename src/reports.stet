// The report that --report saves on the drives: each card's verdict, as it was printed.
import sha256
import tasks
import ./absences { Absences }
import ./backups { Moves }
import ./budget { Budget }
import ./checksums { Checksum }
import ./naming { Digest, Shoot }
import ./retries { Tried }
import ./storage { Problem, Target }
import ./transfer { Outcome }

// A place on a drive where a report can't harm the backups.
pub type ReportPath = Text where is_inside_drive(it) and not is_reserved(it)

pub type Report {
  pub readonly path: ReportPath,
  pub readonly text: List<u8>,
  pub readonly checksum: Checksum,
}
  // The next run would remove it.
  claim not naming.is_draft(@path)

// Each conclusion gets the newline that printing it adds.
pub fn Report.new(path: ReportPath, conclusions: [Text]) -> Report {
  claim result.path == path and result.checksum.is_of(result.text)
  claim result.text == conclusions.flat_map(conclusion => conclusion.bytes + ['\n'])

  text = conclusions.flat_map(conclusion => concat([conclusion, "\n"]))
  Report { path, text, checksum: Checksum { size: text.size, digest: sha256.sha256(text) } }
}

pub type Saving = saved | saved_unsynced | not_saved(List<Problem>)

// A report is drafted, read back and retried as a copy is. These are all the ways that it differs.
pub fn Report.save(self, drive: Target, budget: Budget) -> Saving {
  // Cards that Ctrl-C cut short get verdicts too, but those aren't for a report.
  if tasks.is_canceled() {
    return :not_saved([Problem { device: :target(drive), reason: :interrupted }])
  }

  moves = Moves {
    // Its name doesn't follow from its contents, so another file there is no sign of harm.
    mismatch: :outdated,
    // A rerun mends a copy that Ctrl-C stops between its moves, but can't bring back this report.
    outlast_ctrl_c: true,
  }

  // Each drive has its own attempts, so one that fails can't hold up or undo the other's report.
  var absences = Absences()
  tried = retries.retry(budget.patience, edit absences, earlier => {
    endings = transfer.save(:report(self), [drive], budget, moves)

    // No verdict rests on a report, so it's saved once it has its name.
    if endings is [:unsynced(_)] { return Tried { got: Saving.saved_unsynced } }

    problems = Outcome.of(endings, earlier).problems
    Tried<Saving> { got: if problems.is_empty() { :saved } else { :not_saved(problems) }, problems }
  })

  tried.got
}

pub fn is_inside_drive(path: Str) -> Bool {
  not path.has(0) and path.split('/').all(name => name != "" and name != "." and name != "..")
}

// Whether a report there could displace or block a copy, a record or a file that was set aside, or
// would be removed as a draft. A card's folders may have any names, so all of originals/ is needed.
fn is_reserved(path: Str) -> Bool {
  match path.split('/').map(name => as_on_exfat(name)) {
    ["originals" | "set-aside" | ".offload-drafts", ..] | ["records"] => true
    ["records", name] => Shoot.of(name) is not none
    ["records", _, name, ..] => naming.tag_of_record(name) is not none
    else => false
  }
}

// Such a disk ignores case, and any dots at the end of a name.
fn as_on_exfat(name: Str) -> Text {
  var rest = name
  while rest.strip_suffix(".") is some(shorter) { rest = shorter }
  rest.lower_ascii()
}

// So saving a report can't take a copy or a record from a card that has been erased.
pub proof fn reports_displace_no_backup(path: ReportPath, file: Str, shoot: Shoot, digest: Digest) {
  claim path != naming.copy_path(file, digest)
  claim path != naming.record_path(shoot, naming.tag_of(digest))
}
