// What the user is told. Names come from cards, so their control characters are replaced.
import printf
import ./naming { Shoot }
import ./reports { Saving }
import ./restore { Rebuild, Search }
import ./stalls { GivenUp }
import ./storage { Device, Fault, Problem, Storage, Target }
import ./transfer { Outcome }
import ./verdict { Findings }

// A line about the file that was done last, or else about the card's record.
pub fn progress(findings: Findings) -> Text {
  card = Storage.name(:source(findings.card))
  if findings.recording is some(recording) {
    return line(
      "{card}: {recording.record.path()}: {news(recording.outcome, findings.is_recorded())}"
    )
  }

  done = findings.outcomes.size
  path = findings.listing.files[done - 1].path
  latest = news(findings.outcomes[done - 1], findings.is_saved(done - 1))
  line("{card}: {done}/{findings.listing.files.size} {path}: {latest}")
}

fn news(outcome: Outcome, is_saved: Bool) -> Text {
  if is_saved {
    verified(outcome.retried)
  } else if outcome.problems.is_empty() {
    "verified on one drive only"
  } else {
    describe_all(outcome.problems)
  }
}

fn verified(retried: [Problem]) -> Text {
  if retried.is_empty() { "verified" } else { "verified, after a retry ({describe_all(retried)})" }
}

spec fn has_one_heading(text: [u8]) -> Bool {
  every at in 0..text.size {
    if text[at] == '\n' { text.get(at + 1) == ' ' }
  }
}

// The verdict, and below it each thing that went wrong.
pub fn conclusion(findings: Findings) -> Text {
  // It begins with this card's name, and says that it's safe exactly when the verdict does.
  claim any Storage.name(device) returned name {
    device == :source(findings.card)
      and if findings.verdict() is :safe_to_erase {
        result.starts_with("{printf.replace_control_chars(name)}: SAFE TO ERASE")
      } else {
        result.starts_with("{printf.replace_control_chars(name)}: DO NOT ERASE")
      }
  }

  // Every later line is indented, so no file's name can pass for a verdict.
  claim has_one_heading(result)

  var text = "{line(Storage.name(:source(findings.card)))}: {headline(findings)}"
  for reason in reasons(findings) { text.add("\n  {line(reason)}") }
  text
}

fn reasons(findings: Findings) -> List<Text> {
  paths_by_problem(findings).map((problem, paths) => grouped(describe(problem), paths))
    + findings.stalls.given_up.map(given_up => describe_giving_up(given_up))
}

fn grouped(reason: Str, paths: [Text]) -> Text {
  more = if paths.size > 1 { " and {paths.size - 1} more" } else { "" }
  "{reason} ({if paths[0] == "" { "." } else { paths[0] }}{more})"
}

fn describe_giving_up(given_up: GivenUp) -> Text {
  stalls = given_up.stalls.with_noun("stall", "stalls")
  "gave up on {Storage.name(given_up.device)} after {stalls} in a row: raise --max-stalls to go on"
}

fn headline(findings: Findings) -> Text {
  claim result.starts_with(
    if findings.verdict() is :safe_to_erase { "SAFE TO ERASE" } else { "DO NOT ERASE" }
  )
  claim not result.has('\n')

  files = findings.listing.files.size.with_noun("file", "files")
  match findings.verdict() {
    :safe_to_erase => "SAFE TO ERASE: {files} verified on both drives"
    :files_unsaved =>
      "DO NOT ERASE: only {saved_count(findings)} of {files} verified on both drives"
    :record_unsaved => "DO NOT ERASE: its record isn't on both drives"
    :not_all_seen => "DO NOT ERASE: not everything on it could be checked"
    :card_changed => "DO NOT ERASE: it changed while it was being copied"
    :no_files => "DO NOT ERASE: no files were found, so it may not be mounted"
  }
}

fn saved_count(findings: Findings) -> Int {
  var count = 0
  for index in 0..findings.listing.files.size {
    if findings.is_saved(index) { count += 1 }
  }

  count
}

fn paths_by_problem(findings: Findings) -> Map<Problem, List<Text>> {
  var paths = Map<Problem, List<Text>>()
  for gap in findings.listing.gaps + (findings.second_look?.gaps else []) {
    paths.get_or_insert(gap.problem, []).push_unique(gap.path)
  }

  for index, outcome in findings.outcomes {
    for problem in outcome.problems {
      paths.get_or_insert(problem, []).push(findings.listing.files[index].path)
    }
  }

  if findings.recording is some(recording) {
    for problem in recording.outcome.problems {
      paths.get_or_insert(problem, []).push(recording.record.path())
    }
  }

  paths
}

// Returns none if there's nothing to tell.
pub fn report_notice(drive: Target, saving: Saving) -> Text? {
  name = Storage.name(:target(drive))
  notice = match saving {
    :saved => return none
    :saved_unsynced =>
      "saved on {name}: interrupted before it was synced, so eject the drive with care"
    :not_saved(problems) => "not saved on {name}: {describe_all(problems)}"
  }

  line("offload: report {notice}")
}

// A line for each drive that was passed over, and then one about the file that was done last, or
// else about the card's record.
pub fn restore_progress(rebuild: Rebuild, shoot: Shoot) -> Text {
  done = rebuild.files.size
  if done > 0 and rebuild.record.found is some(record) {
    entry = record.entries[done - 1]
    heading = "{rebuild.tag}: {done}/{record.entries.size} {entry.path}"
    return search_lines(rebuild.files[done - 1], entry.copy_path(), heading, "no good copy")
  }

  path = naming.record_path(shoot, rebuild.tag)
  search_lines(rebuild.record, path, "{rebuild.tag}: {path}", "no good record")
}

fn search_lines<T: Owned>(search: Search<T>, stored: Str, heading: Str, if_lacking: Str) -> Text {
  var text = "", ending = copy if_lacking
  for problem in search.problems {
    if restore.passes_over(problem) {
      text.add("{line("passed over {place(problem.device, stored)}: {describe(problem)}")}\n")
    } else {
      ending = describe(problem)
    }
  }

  if search.found is not none { ending = verified(search.retried) }
  text + line("{heading}: {ending}")
}

fn place(device: Device, path: Str) -> Text { "{Storage.name(device).trim_suffix("/")}/{path}" }

// The verdict, and below it each thing that went wrong, unless the card is restored all the same.
pub fn restore_conclusion(rebuild: Rebuild, shoot: Shoot) -> Text {
  claim if rebuild.is_restored() {
    result.starts_with("{printf.replace_control_chars(rebuild.tag)}: RESTORED")
  } else {
    result.starts_with("{printf.replace_control_chars(rebuild.tag)}: INCOMPLETE")
  }

  claim has_one_heading(result)

  var text = "{line(rebuild.tag)}: {restore_headline(rebuild)}"
  if rebuild.is_restored() { return text }
  for reason in restore_reasons(rebuild, shoot) { text.add("\n  {line(reason)}") }

  text
}

fn restore_headline(rebuild: Rebuild) -> Text {
  claim result.starts_with(if rebuild.is_restored() { "RESTORED" } else { "INCOMPLETE" })
  claim not result.has('\n')

  record = rebuild.record.found else return "INCOMPLETE: no good record"
  files = record.entries.size.with_noun("file", "files")
  if rebuild.is_restored() { return "RESTORED: {files} verified" }
  "INCOMPLETE: only {rebuild.files.count(file => file.found is not none)} of {files} verified"
}

fn restore_reasons(rebuild: Rebuild, shoot: Shoot) -> List<Text> {
  var paths = Map<Text, List<Text>>()
  for reason in reasons_of(rebuild.record.problems) {
    paths.get_or_insert(reason, []).push(naming.record_path(shoot, rebuild.tag))
  }

  if rebuild.record.found is some(record) {
    for index, file in rebuild.files {
      path = record.entries[index].path
      if file.is_lacking() { paths.get_or_insert("no good copy", []).push(path) }
      for reason in reasons_of(file.problems) { paths.get_or_insert(reason, []).push(path) }
    }
  }

  paths.map((reason, files) => grouped(reason, files))
    + rebuild.tally.stalls.given_up.map(given_up => describe_giving_up(given_up))
}

// Which drive lacked what is left to standard error, and one that's given up has a line of its own.
fn reasons_of(problems: [Problem]) -> List<Text> {
  problems
    .filter(problem => problem.reason is not :no_copy | :bad_copy | :given_up)
    .map(problem => describe(problem))
}

fn describe_all(problems: [Problem]) -> Text {
  problems.map(problem => describe(problem)).join("; ")
}

pub fn describe(problem: Problem) -> Text {
  device = Storage.name(problem.device)
  match problem.reason {
    :unreadable(fault) => "can't read {device}: {describe_fault(fault)}"
    :unwritable(fault) => "can't write to {device}: {describe_fault(fault)}"
    :move_stalled => "can't write to {device}: {describe_fault(:stalled)}"
    :corrupt_copy => "the copy on {device} didn't match when it was read back"
    :reads_differ => "{device} gave different data each time it was read"
    :changed => "a file on {device} changed or went missing"
    :not_a_file => "a link or a special file can't be copied"
    :path_too_long => "a path is too long"
    :no_copy => "there's no such file"
    :bad_copy => "it's damaged"
    :given_up => "{device} was given up"
    :in_the_way => "something else is in the way"
    :interrupted => "interrupted"
  }
}

fn describe_fault(fault: Fault) -> Text {
  match fault {
    :stalled => "it timed out"
    :error(e) => "{e}"
  }
}

fn line(text: Str) -> Text { printf.replace_control_chars(text) }
