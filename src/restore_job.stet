// The job of restoring, from opening the folders to the exit code.
import io
import ./archive
import ./backups
import ./budget { Budget }
import ./command_line { Restoring }
import ./exits
import ./folders { Folders }
import ./messages
import ./naming { Shoot }
import ./restore
import ./storage { Storage }

pub fn run(job: Restoring) -> u8 {
  // It's 0 only if the drives record some cards, and each of them was restored.
  claim if result == 0 {
    any archive.list_tags(drives, listed, _) returned tags {
      drives == job.drives.size
        and listed == job.shoot
        and not tags.is_empty()
        and every tag in tags {
          any restore.restore_card returned rebuild { rebuild.tag == tag and rebuild.is_restored() }
        }
    }
  }

  // It's 1 only if one wasn't, and 2 only if no card was begun.
  claim result <= 2
  claim if result == 1 {
    any restore.restore_card returned rebuild { not rebuild.is_restored() }
  }

  claim if result == 2 { restore.restore_card never called }

  // Only the folders that were given may be read, and only the one given with --into may be
  // changed.
  claim before Folders.open(_, readable, editable, _) {
    readable == job.drives and editable == [job.folder]
  }

  // Nothing of the user's is moved. A draft is, and never over another file, to take the name of a
  // recorded file whose checksum it was found to have.
  claim before io.Folder.rename_new(_, from, to) {
    naming.is_draft(from) and any archive.read_copy(_, entry, _) returned _ {
      to.ends_with(entry.path) and backups.was_matched(from, entry)
    }
  }

  timeout = job.budget.patience.timeout
  opened = Folders.open(:restoring, job.drives, [job.folder], timeout) catch refusal {
    return exits.refuse(refusal.message)
  }

  exit_code = with Storage = opened { restore_shoot(job.drives.size, job.shoot, job.budget) }
  opened.leave_open()
  exit_code
}

fn restore_shoot(drives: Size, shoot: Shoot, budget: Budget) -> u8 {
  tags = archive.list_tags(drives, shoot, budget.patience) catch problem {
    return exits.refuse("{messages.describe(problem)} ({naming.records_folder(shoot)})")
  }

  if tags.is_empty() {
    return exits.refuse("there are no records of the shoot {shoot}")
  }

  rebuilds = restore.restore_cards(
    drives,
    shoot,
    tags,
    budget,
    rebuild => io.print_error(messages.restore_progress(rebuild, shoot)),
    rebuild => Console.print(messages.restore_conclusion(rebuild, shoot)),
  )

  if rebuilds.all(rebuild => rebuild.is_restored()) { exits.all_done } else { exits.not_all_done }
}
