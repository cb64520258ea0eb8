// offload CARD... --to DRIVE --to DRIVE [--shoot NAME] [--report PATH]
// offload --restore NAME --from DRIVE [--from DRIVE] --into FOLDER
//
// Verdicts go to standard output, and progress to standard error.
import cli
import exec
import file_details
import io
import sockets
import system
import tasks
import ./backups
import ./budget { Budget }
import ./checksums
import ./command_line { Offloading, Restoring }
import ./folders { Folders }
import ./messages
import ./naming { Shoot }
import ./offload
import ./page_cache
import ./restore
import ./reports { ReportPath, Report }
import ./archive
import ./storage { Storage, Target }

const all_done: u8 = 0
const not_all_done: u8 = 1
const not_started: u8 = 2

// After Ctrl-C, removing the drafts takes a few seconds at most.
const grace = 10s

fn refuse(message: Str) -> u8 {
  io.report(not_started, "offload: {system.unquoted_line(message)}")
}

fn run_offload(job: Offloading) -> u8 {
  // It's 0 only if each card on the command line was found safe.
  claim if result == 0 {
    every card in 0..job.cards.size {
      any offload.offload_card returned findings {
        findings.card == card and findings.verdict() is :safe_to_erase
      }
    }
  }

  // It's 1 only if one wasn't, and 2 only if no card was begun.
  claim result <= 2
  claim if result == 1 {
    any offload.offload_card returned findings { findings.verdict() is not :safe_to_erase }
  }

  claim if result == 2 { offload.offload_card never called }

  // Only the folders that were given may be read, and only those given with --to may be changed.
  claim before Folders.open(_, readable, editable, _) {
    readable == job.cards and editable == job.drives
  }

  // The only report that's ever given a name is this run's.
  claim before backups.Draft.finish(_, subject, _, _) {
    if subject is :report(report) { Report.new returned report }
  }

  // A file is moved for just two reasons, and never over another. A draft gets the name of an
  // original, a record or a report whose checksum it was found to have, or a file that was
  // found damaged or outdated is set aside.
  claim before io.Folder.rename_new(_, from, to) {
    if naming.is_draft(from) {
      any checksums.read_checksum(_, path, _) returned checksum {
        path == from
          and (((naming.is_copy(to) or naming.is_record(to))
              and naming.is_tagged(to, checksum.digest))
            or any backups.Subject.path(subject) returned _ {
              subject is :report(report) and to == report.path and checksum == report.checksum
            })
      }
    } else {
      to.starts_with("set-aside/")
        and any backups.find(_, subject, _) returned :damaged(_) { from == subject.path() }
    }
  }

  timeout = job.budget.patience.timeout
  opened = Folders.open(:offloading, job.cards, job.drives, timeout) catch refusal {
    return refuse(refusal.message)
  }

  exit_code = with Storage = opened {
    offload_shoot(job.cards.size, job.shoot, job.report_path, job.budget)
  }

  opened.leave_open()
  exit_code
}

fn offload_shoot(cards: Size, shoot: Shoot, report_path: ReportPath?, allowed: Budget) -> u8 {
  // A report is for the path that was given, and has just what was printed for each card, in the
  // order of the command line.
  claim before Report.new(path, conclusions) {
    report_path == some(path) and conclusions.size == cards and every card, printed in conclusions {
      Console.print(printed) called and any messages.conclusion(findings) returned text {
        findings.card == card and text == printed
      }
    }
  }

  finished = offload.offload_cards(
    cards,
    shoot,
    allowed,
    findings => io.print_error(messages.progress(findings)),
    findings => {
      conclusion = messages.conclusion(findings)
      Console.print(conclusion)
      conclusion
    },
  )

  if report_path is some(path) {
    save_report(Report(path, finished.map(((_, conclusion)) => conclusion)), allowed)
  }

  is_all_safe = finished.all(((findings, _)) => findings.verdict() is :safe_to_erase)
  if is_all_safe { all_done } else { not_all_done }
}

fn save_report(report: Report, allowed: Budget) {
  // Nothing is named or set aside but at the report's path.
  claim before Storage.rename(_, _, to) { to == report.path }
  claim before Storage.set_aside(_, path, _) { path == report.path }

  _ = tasks.map(Target.all, drive => {
    saving = report.save(drive, allowed)
    if messages.report_notice(drive, saving) is some(notice) { io.print_error(notice) }
  })
}

fn run_restore(job: Restoring) -> u8 {
  // It's 0 only if the drives record some cards, and each of them was restored.
  claim if result == 0 {
    any archive.list_tags(drives, listed, _) returned tags {
      drives == job.drives.size
        and listed == job.shoot
        and not tags.is_empty()
        and every tag in tags {
          any restore.restore_card returned rebuild { rebuild.tag == tag and rebuild.is_restored() }
        }
    }
  }

  // It's 1 only if one wasn't, and 2 only if no card was begun.
  claim result <= 2
  claim if result == 1 {
    any restore.restore_card returned rebuild { not rebuild.is_restored() }
  }

  claim if result == 2 { restore.restore_card never called }

  // Only the folders that were given may be read, and only the one given with --into may be
  // changed.
  claim before Folders.open(_, readable, editable, _) {
    readable == job.drives and editable == [job.folder]
  }

  // Nothing of the user's is moved. A draft is, and never over another file, to take the name of a
  // recorded file whose checksum it was found to have.
  claim before io.Folder.rename_new(_, from, to) {
    naming.is_draft(from) and any archive.read_copy(_, entry, _) returned _ {
      to.ends_with(entry.path) and backups.was_matched(from, entry)
    }
  }

  timeout = job.budget.patience.timeout
  opened = Folders.open(:restoring, job.drives, [job.folder], timeout) catch refusal {
    return refuse(refusal.message)
  }

  exit_code = with Storage = opened { restore_shoot(job.drives.size, job.shoot, job.budget) }
  opened.leave_open()
  exit_code
}

fn restore_shoot(drives: Size, shoot: Shoot, allowed: Budget) -> u8 {
  tags = archive.list_tags(drives, shoot, allowed.patience) catch problem {
    return refuse("{messages.describe(problem)} ({naming.records_folder(shoot)})")
  }

  if tags.is_empty() { return refuse("there are no records of the shoot {shoot}") }

  rebuilds = restore.restore_cards(
    drives,
    shoot,
    tags,
    allowed,
    rebuild => io.print_error(messages.restore_progress(rebuild, shoot)),
    rebuild => Console.print(messages.restore_conclusion(rebuild, shoot)),
  )

  if rebuilds.all(rebuild => rebuild.is_restored()) { all_done } else { not_all_done }
}

// All that's printed is the conclusion about a card whose work has ended.
claim before Console.print(printed) {
  (any messages.conclusion(findings) returned text {
    text == printed and offload.offload_card returned findings
  })
    or any messages.restore_conclusion(rebuild, _) returned text {
      text == printed and restore.restore_card returned rebuild
    }
}

claim never uses Report.new except [offload_shoot]
claim never uses Stdout except [Console.print, cli.read, cli.report]

// Each call on a card or a drive goes through the function that gives it a time limit.
claim never uses Storage except [
  Storage.name,
  storage.list,
  storage.look_up,
  storage.evict,
  storage.read,
  storage.create,
  storage.write,
  storage.rename,
  storage.prepare_aside,
  storage.set_aside,
  storage.sync,
  storage.remove,
]

// These are the only calls allowed below that take a path and not an open folder. The claims on
// Folders.open and check_in_place keep them to the given folders, and open only the drives to edit.
claim never uses Folders.open except [run_offload, run_restore]
claim never uses io.Folder.open_to_edit except [Folders.open]
claim never uses io.Folder.open_to_read except [Folders.open]
claim never uses io.is_same_file except [Folders.open]
claim never uses io.is_within except [Folders.open]
claim never uses io.stat except [Folders.open, folders.Top.check_in_place]

// dd is started only where the claims say what it's given.
claim never uses exec.start except [page_cache.evict, page_cache.is_unsupported]
claim never uses page_cache.evict except [Folders.evict]

// Only drafts are ever created, written to or removed.
claim before io.Folder.create_new(_, path) { naming.is_draft(path) }
claim before io.Folder.open_to_write(_, path) { naming.is_draft(path) }
claim before io.Folder.remove(_, path) { naming.is_draft(path) }
claim before io.Folder.remove_tree(_, path) { path == ".offload-drafts" }

// There's no way around the rules on moves, here and in Draft's methods.
claim never uses io.Folder.rename_new except [run_offload, run_restore]
claim never uses io.Folder.rename_new except [Folders.rename, Folders.set_aside]
claim never uses Storage.rename except [backups.Draft.finish, backups.Draft.restore]
claim never uses Storage.set_aside except [backups.Draft.finish]

// Reads are listed one by one too, so that none can name a file outside the given folders.
claim never uses files except [
  io.Folder.open_to_read,
  io.is_same_file,
  io.is_within,
  io.stat,
  io.Folder.stat,
  io.Folder.list_names,
  io.Folder.open,
  file_details.metadata_in,
  io.File.size,
  io.File.read_exact,
  io.Folder.create_new,
  io.Folder.open_to_write,
  io.Folder.remove,
  io.Folder.remove_tree,
  io.Folder.rename_new,
  io.Folder.open_to_edit,
  FileControl.flock,
  io.Folder.make_folders,
  io.Folder.sync,
  io.File.write_at,
  io.File.sync,
  io.File.close,
  exec.start,
]

pub fn main() -> u8 {
  // The exit code is the run's, unless the command line was wrong or asked for help.
  claim run_offload returned result
    or run_restore returned result
    or (run_offload never called and run_restore never called and cli.report returned result)

  // A run is given just what the command line says.
  claim before run_offload(job) { command_line.Options.offloading returned job }
  claim before run_restore(job) { command_line.Options.restoring returned job }

  command = command_line.read() catch e { return cli.report(e) }
  (exit_code, received) = sockets.until_signal([:int, :term, :hup], grace, () => match command {
    :offload(job) => run_offload(job)
    :restore(job) => run_restore(job)
  })

  if received is some(signal) {
    io.print_error("offload: interrupted. Run the same command again to resume.")
    Signals.exit_with_signal(signal)
  }

  exit_code
}
