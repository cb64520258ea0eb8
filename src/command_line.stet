// Reads the command line, and checks all that can be checked without looking at a folder.
import cli
import settings
import ./budget { Budget }
import ./naming { Shoot }
import ./reports { ReportPath }
import ./storage { Attempts, MaxStalls, Patience }

pub type Command = offload(Offloading) | restore(Restoring)

pub data Offloading {
  cards: List<Path>,
  drives: List<Path>,
  shoot: Shoot,
  report_path: ReportPath?,
  budget: Budget,
}

pub data Restoring { drives: List<Path>, folder: Path, shoot: Shoot, budget: Budget }

// Copies camera cards to two drives, and says which cards are safe to erase. With --restore, it
// rebuilds a shoot's cards from the drives instead.
data Options {
  cards: List<cli.File>,
  to: List<cli.File>,         // a backup drive (give two)
  shoot: cli.AnyText?,        // the shoot to record the cards under (unnamed by default)
  report: Text?,              // where to save the verdicts, from the top of each drive
  restore: cli.AnyText?,      // the shoot to restore
  from: List<cli.File>,       // a drive to restore from (give one or two)
  into: cli.File?,            // the folder to restore into
  memory: Text = "128M",      // the memory that pictures pass through
  timeout: Timeout = 30s,     // how long one read or write may take
  attempts: Attempts = 3,     // how many times to try
  max_stalls: MaxStalls = 3,  // how many files or folders in a row may stall on a card or a drive
}

Options is cli.Cli {
  cards as "CARD"
  to as "--to DRIVE"
  shoot as "--shoot NAME"
  report as "--report PATH"
  restore as "--restore NAME"
  from as "--from DRIVE"
  into as "--into FOLDER"
  memory as "--memory SIZE"
  timeout as "--timeout DURATION"
}

type Timeout = Duration where it > 0s, "must be more than zero"

// Fails with what to tell the user, which may be the help that they asked for.
pub fn read() -> Command {
  options = cli.read<Options>("offload")
  if options.restore is none and options.from.is_empty() and options.into is none {
    :offload(options.offloading())
  } else {
    :restore(options.restoring())
  }
}

fn Options.offloading(self) -> Offloading {
  claim if succeeds { @cards.size > 0 and @to.size == 2 }

  // Each folder has the part that the command line gives it.
  claim if succeeds {
    result.cards == @cards.map(card => card.path())
      and result.drives == @to.map(drive => drive.path())
  }

  if @cards.is_empty() {
    fail invalid("too few arguments for CARD...: expected at least 1")
  }

  if @to.size != 2 {
    fail invalid("--to: must be given twice, once for each drive")
  }

  @check_lengths()

  Offloading {
    cards: @cards.map(card => card.path()),
    drives: @to.map(drive => drive.path()),
    shoot: shoot_named(@shoot?.text() else "unnamed", "--shoot"),
    report_path: @report_path(),
    budget: @budget(@cards.size) else fail invalid("--memory must be at least 320K for each card"),
  }
}

fn Options.restoring(self) -> Restoring {
  claim if succeeds { 1 <= @from.size <= 2 }

  // Each folder has the part that the command line gives it.
  claim if succeeds {
    result.drives == @from.map(drive => drive.path())
      and @into is some(folder)
      and result.folder == folder.path()
  }

  if @report is not none {
    fail invalid("--report can't be mixed with --restore, --from or --into")
  }

  if not (@cards.is_empty() and @to.is_empty() and @shoot is none) {
    fail invalid("cards, --to and --shoot can't be mixed with --restore, --from or --into")
  }

  shoot = @restore else fail invalid("--restore is needed with --from and --into")
  if @from.size is not 1 | 2 { fail invalid("--from: must be given once or twice") }
  folder = @into else fail invalid("--into is needed with --restore")
  @check_lengths()

  Restoring {
    drives: @from.map(drive => drive.path()),
    folder: folder.path(),
    shoot: shoot_named(shoot.text(), "--restore"),
    budget: @budget(1) else fail invalid("--memory must be at least 320K"),
  }
}

fn Options.check_lengths(self) {
  given: [(LogLine, List<Str>)] = [
    ("CARD", @cards.map(card => card.text())),
    ("--to", @to.map(drive => drive.text())),
    ("--from", @from.map(drive => drive.text())),
    ("--into", [@into?.text() else ""]),
    ("--report", [@report else ""]),
  ]

  for (name, paths) in given {
    if paths.any(path => naming.is_too_long(path)) {
      fail invalid("{name}: a path of over 2,000 bytes is too long")
    }
  }
}

fn shoot_named(name: Str, option: LogLine) -> Shoot {
  Shoot.of(name) else fail invalid("{option} must be 1 to 64 ASCII letters, digits, - or _")
}

fn Options.report_path(self) -> ReportPath? {
  path = try @report
  if not reports.is_inside_drive(path) {
    fail invalid("--report must be a file's path from the top of a drive, such as jobs/offload.txt")
  }

  ReportPath.of(path) else fail invalid(
    "--report can't be in originals, set-aside or .offload-drafts, or in the way of a record"
  )
}

// Returns none if the memory isn't enough for this many cards at once.
fn Options.budget(self, cards: Size) -> Budget? {
  memory = settings.SizeBase.binary.parse_size(@memory)
    else fail invalid("--memory must be a size, such as 64M")

  patience = Patience { timeout: @timeout, attempts: @attempts, max_stalls: @max_stalls }
  Budget { patience, chunk_size: try budget.share_memory(memory, cards) }
}

fn invalid(message: LogLine) -> cli.Error { cli.invalid("offload", message) }
