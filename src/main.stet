// offload CARD... --to DRIVE --to DRIVE [--shoot NAME]
//
// Verdicts go to standard output, and progress to standard error.
import cli
import exec
import file_details
import io
import settings
import sockets
import system
import ./backups
import ./budget { Budget }
import ./checksums
import ./folders { Folders }
import ./messages
import ./naming { Shoot }
import ./offload
import ./page_cache
import ./storage { Attempts, Patience, Stalls, Storage }

// Copies camera cards to two drives, and says which cards are safe to erase.
data Options {
  cards: Cards,
  drives: Drives,          // a backup drive (give two)
  shoot: cli.AnyText?,     // the name to record the cards under (unnamed by default)
  memory: Text = "128M",   // the memory that pictures pass through
  timeout: Timeout = 30s,  // how long one read or write may take
  attempts: Attempts = 3,  // how many times to try
  max_stalls: Stalls = 3,  // how many files or folders in a row may stall on a card or a drive
}

Options is cli.Cli {
  cards as "CARD"
  drives as "--to DRIVE"
  shoot as "--shoot NAME"
  memory as "--memory SIZE"
  timeout as "--timeout DURATION"
}

type Cards = List<cli.File> where it.size > 0
type Drives = List<cli.File> where it.size == 2, "must be given twice, once for each drive"
type Timeout = Duration where it > 0s, "must be more than zero"

const all_safe: u8 = 0
const not_all_safe: u8 = 1
const not_started: u8 = 2

// After Ctrl-C, removing the drafts takes a few seconds at most.
const grace = 10s

fn Options.budget(self) -> Budget {
  memory = settings.SizeBase.binary.parse_size(@memory)
    else fail cli.invalid("offload", "--memory must be a size, such as 64M")

  chunk_size = budget.share_memory(memory, @cards.size)
    else fail cli.invalid("offload", "--memory must be at least 320K for each card")

  patience = Patience { timeout: @timeout, attempts: @attempts, max_stalls: @max_stalls }
  Budget { patience, chunk_size }
}

fn shoot_named(name: Str, option: LogLine) -> Shoot {
  Shoot.of(name)
    else fail cli.invalid("offload", "{option} must be 1 to 64 ASCII letters, digits, - or _")
}

fn run(options: Options, shoot: Shoot, allowed: Budget) -> u8 {
  // It's 0 only if each card on the command line was found safe.
  claim if result == 0 {
    every card in 0..options.cards.size {
      any offload.offload_card returned report {
        report.card == card and report.verdict() is :safe_to_erase
      }
    }
  }

  // It's 1 only if one wasn't, and 2 only if no card was begun.
  claim result <= 2
  claim if result == 1 {
    any offload.offload_card returned report { report.verdict() is not :safe_to_erase }
  }

  claim if result == 2 { offload.offload_card never called }

  // Only the folders that were given may be read, and only those given with --to may be changed.
  claim before Folders.open(readable, editable, _, _) {
    readable == options.cards.map(card => card.path())
      and editable == options.drives.map(drive => drive.path())
  }

  cards = options.cards.map(card => card.path())
  drives = options.drives.map(drive => drive.path())
  opened = Folders.open(cards, drives, options.timeout, allowed.chunk_size) catch refusal {
    return io.report(not_started, "offload: {system.unquoted_line(refusal.message)}")
  }

  reports = with Storage = opened {
    offload.offload_cards(
      cards.size,
      shoot,
      allowed,
      report => io.print_error(messages.progress(report)),
      report => Console.print(messages.conclusion(report)),
    )
  }

  opened.leave_open()
  if reports.all(report => report.verdict() is :safe_to_erase) { all_safe } else { not_all_safe }
}

// All that's printed is the conclusion about a card whose work has ended.
claim before Console.print(printed) {
  any messages.conclusion(report) returned text {
    text == printed and offload.offload_card returned report
  }
}

claim never uses Stdout except [Console.print, cli.read, cli.report]

// Each call on a card or a drive goes through the function that gives it a time limit.
claim never uses Storage except [
  Storage.name,
  storage.list,
  storage.look_up,
  storage.evict,
  storage.read,
  storage.create,
  storage.write,
  storage.rename,
  storage.set_aside,
  storage.sync,
  storage.remove,
]

// These are the only calls allowed below that take a path and not an open folder. The claims on
// Folders.open and check_in_place keep them to the given folders, and open only the drives to edit.
claim never uses Folders.open except [run]
claim never uses io.Folder.open_to_edit except [Folders.open]
claim never uses io.Folder.open_to_read except [Folders.open]
claim never uses io.is_same_file except [Folders.open]
claim never uses io.is_within except [Folders.open]
claim never uses io.stat except [Folders.open, folders.Top.check_in_place]

// dd is started only where the claims say what it's given.
claim never uses exec.start except [page_cache.evict, page_cache.is_unsupported]
claim never uses page_cache.evict except [Folders.evict]

// Only drafts are ever created, written to or removed.
claim before io.Folder.create_new(_, path) { naming.is_draft(path) }
claim before io.Folder.open_to_write(_, path) { naming.is_draft(path) }
claim before io.Folder.remove(_, path) { naming.is_draft(path) }
claim before io.Folder.remove_tree(_, path) { path == ".offload-drafts" }

// A file is moved for just two reasons, and never over another. A draft gets the name of an
// original or a record whose checksum it was found to have, or a file that was found damaged is set
// aside.
claim before io.Folder.rename_new(_, from, to) {
  if naming.is_draft(from) {
    any checksums.read_checksum(_, path, _) returned checksum {
      path == from
        and (naming.is_copy(to) or naming.is_record(to))
        and naming.is_tagged(to, checksum.digest)
    }
  } else {
    to.starts_with("set-aside/")
      and any backups.find(_, subject, _) returned :damaged(_) { from == subject.path() }
  }
}

// There's no way around those rules, or around the ones in Draft.finish.
claim never uses Storage.rename except [backups.Draft.finish]
claim never uses Storage.set_aside except [backups.Draft.finish]

// Reads are listed one by one too, so that none can name a file outside the given folders.
claim never uses files except [
  io.Folder.open_to_read,
  io.is_same_file,
  io.is_within,
  io.stat,
  io.Folder.stat,
  io.Folder.list_names,
  io.Folder.open,
  file_details.metadata_in,
  io.File.size,
  io.File.read_exact,
  io.Folder.create_new,
  io.Folder.open_to_write,
  io.Folder.remove,
  io.Folder.remove_tree,
  io.Folder.rename_new,
  io.Folder.open_to_edit,
  FileControl.flock,
  io.Folder.make_folders,
  io.Folder.sync,
  io.File.write_at,
  io.File.sync,
  io.File.close,
  exec.start,
]

fn main() -> u8 {
  // The exit code is the run's, unless the command line was wrong or asked for help.
  claim run returned result or (run never called and cli.report returned result)

  options = cli.read<Options>("offload") catch e { return cli.report(e) }
  allowed = options.budget() catch e { return cli.report(e) }
  shoot = shoot_named(options.shoot?.text() else "unnamed", "--shoot") catch e {
    return cli.report(e)
  }

  (exit_code, received) =
    sockets.until_signal([:int, :term, :hup], grace, () => run(options, shoot, allowed))
  if received is some(signal) {
    io.print_error("offload: interrupted. Run the same command again to resume.")
    Signals.exit_with_signal(signal)
  }

  exit_code
}
