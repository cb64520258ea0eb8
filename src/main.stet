// offload CARD... --to DRIVE --to DRIVE
//
// Verdicts go to standard output, and progress to standard error.
import cli
import io
import settings
import sockets
import system
import ./budget { Budget }
import ./folders { Folders }
import ./messages
import ./offload
import ./storage { Attempts, Patience, Storage }

// Copies camera cards to two drives, and says which cards are safe to erase.
data Options {
  cards: Cards,
  drives: Drives,          // a backup drive (give two)
  memory: Text = "128M",   // the memory that pictures pass through
  timeout: Timeout = 30s,  // how long one read or write may take
  attempts: Attempts = 3,  // how many times to try
}

Options is cli.Cli {
  cards as "CARD"
  drives as "--to DRIVE"
  memory as "--memory SIZE"
  timeout as "--timeout DURATION"
}

type Cards = List<cli.File> where it.size > 0
type Drives = List<cli.File> where it.size == 2, "must be given twice, once for each drive"
type Timeout = Duration where it > 0s, "must be more than zero"

const all_safe: u8 = 0
const not_all_safe: u8 = 1
const not_started: u8 = 2

// After Ctrl-C, removing the drafts takes a few seconds at most.
const grace = 10s

fn Options.budget(self) -> Budget {
  memory = settings.SizeBase.binary.parse_size(@memory)
    else fail cli.invalid("offload", "--memory must be a size, such as 64M")

  chunk_size = budget.share_memory(memory, @cards.size)
    else fail cli.invalid("offload", "--memory must be at least 320K for each card")

  Budget { patience: Patience { timeout: @timeout, attempts: @attempts }, chunk_size }
}

fn run(options: Options, allowed: Budget) -> u8 {
  cards = options.cards.map(card => card.path())
  drives = options.drives.map(drive => drive.path())
  opened = Folders.open(cards, drives, options.timeout) catch refusal {
    return io.report(not_started, "offload: {system.unquoted_line(refusal.message)}")
  }

  with Storage = opened {
    reports = offload.offload_cards(
      cards.size,
      allowed,
      report => io.print_error(messages.progress(report)),
      report => Console.print(messages.conclusion(report)),
    )

    if reports.all(report => report.verdict() is :safe_to_erase) { all_safe } else { not_all_safe }
  }
}

fn main() -> u8 {
  options = cli.read<Options>("offload") catch e { return cli.report(e) }
  allowed = options.budget() catch e { return cli.report(e) }
  (exit_code, received) =
    sockets.until_signal([:int, :term, :hup], grace, () => run(options, allowed))
  if received is some(signal) {
    io.print_error("offload: interrupted. Run the same command again to resume.")
    Signals.exit_with_signal(signal)
  }

  exit_code
}
