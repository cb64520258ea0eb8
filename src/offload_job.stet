// The job of offloading, from opening the folders to the exit code.
import io
import tasks
import ./backups
import ./budget { Budget }
import ./checksums
import ./command_line { Offloading }
import ./exits
import ./folders { Folders }
import ./messages
import ./naming { Shoot }
import ./offload
import ./reports { Report, ReportPath }
import ./storage { Storage, Target }
import ./verdict { Findings }

pub fn run(job: Offloading) -> u8 {
  // It's 0 only if each card on the command line was found safe.
  claim if result == 0 {
    every card in 0..job.cards.size {
      any offload.offload_card returned findings {
        findings.card == card and findings.verdict() is :safe_to_erase
      }
    }
  }

  // It's 1 only if one wasn't, and 2 only if no card was begun.
  claim result <= 2
  claim if result == 1 {
    any offload.offload_card returned findings { findings.verdict() is not :safe_to_erase }
  }

  claim if result == 2 { offload.offload_card never called }

  // Only the folders that were given may be read, and only those given with --to may be changed.
  claim before Folders.open(_, readable, editable, _) {
    readable == job.cards and editable == job.drives
  }

  // The only report that's ever given a name is this run's.
  claim before backups.Draft.finish(_, subject, _, _) {
    if subject is :report(report) { Report.new returned report }
  }

  // A file is moved for just two reasons, and never over another. A draft gets the name of an
  // original, a record or a report whose checksum it was found to have, or a file that was
  // found damaged or outdated is set aside.
  claim before io.Folder.rename_new(_, from, to) {
    if naming.is_draft(from) {
      any checksums.read_checksum(_, path, _) returned checksum {
        path == from
          and (((naming.is_copy(to) or naming.is_record(to))
              and naming.is_tagged(to, checksum.digest))
            or any backups.Subject.path(subject) returned _ {
              subject is :report(report) and to == report.path and checksum == report.checksum
            })
      }
    } else {
      to.starts_with("set-aside/")
        and any backups.find(_, subject, _) returned :damaged(_) { from == subject.path() }
    }
  }

  timeout = job.budget.patience.timeout
  opened = Folders.open(:offloading, job.cards, job.drives, timeout) catch refusal {
    return exits.refuse(refusal.message)
  }

  exit_code = with Storage = opened {
    offload_shoot(job.cards.size, job.shoot, job.report_path, job.budget)
  }

  opened.leave_open()
  exit_code
}

fn offload_shoot(cards: Size, shoot: Shoot, report_path: ReportPath?, budget: Budget) -> u8 {
  // A report is for the path that was given, and has just what was printed for each card, in the
  // order of the command line.
  claim before Report.new(path, conclusions) {
    report_path == some(path) and conclusions.size == cards and every card, printed in conclusions {
      Console.print(printed) called and any messages.conclusion(findings) returned text {
        findings.card == card and text == printed
      }
    }
  }

  finished = offload_cards(cards, shoot, budget)
  if report_path is some(path) {
    save_report(Report(path, finished.map(card => card.conclusion)), budget)
  }

  is_all_safe = finished.all(card => card.findings.verdict() is :safe_to_erase)
  if is_all_safe { exits.all_done } else { exits.not_all_done }
}

// A card whose work has ended, and what standard output said of it.
pub data Finished { findings: Findings, conclusion: Text }

// Offloads all the cards at once, and prints each one's verdict as soon as it's done.
pub fn offload_cards(cards: Size, shoot: Shoot, budget: Budget) -> List<Finished> {
  // Each card's findings are in its own place.
  claim result.size == cards
  claim every card, finished in result {
    finished.findings.card == card and offload.offload_card returned finished.findings
  }

  tasks.map_index(cards, card => {
    findings = offload.offload_card(card, shoot, budget, so_far => {
      io.print_error(messages.progress(so_far))
    })

    conclusion = messages.conclusion(findings)
    Console.print(conclusion)
    Finished { findings, conclusion }
  })
}

fn save_report(report: Report, budget: Budget) {
  // Nothing is named or set aside but at the report's path.
  claim before Storage.rename(_, _, to) { to == report.path }
  claim before Storage.set_aside(_, path, _) { path == report.path }

  _ = tasks.map(Target.all, drive => {
    saving = report.save(drive, budget)
    if messages.report_notice(drive, saving) is some(notice) { io.print_error(notice) }
  })
}
