// Offloads all the cards at once, and each card's files one after another.
import tasks
import ./budget { Budget }
import ./listing { File }
import ./storage { Card, Device, Drive, Storage }
import ./transfer { Outcome }
import ./verdict { Report }

// `on_file` gets a card's report so far after each file, and `on_card` gets it at the end.
pub fn offload_cards(
  cards: Size,
  budget: Budget,
  on_file: concurrent fn(Report),
  on_card: concurrent fn(Report),
) -> List<Report> {
  // Each card has a report, in its own place.
  claim result.size == cards
  claim every card, report in result { report.card == card and offload_card returned report }

  tasks.map_index(cards, card => {
    report = offload_card(card, budget, on_file)
    on_card(report)
    report
  })
}

fn offload_card(card: Card, budget: Budget, on_file: fn(Report)) -> Report {
  claim result.card == card

  // However large a file is, no read asks for more than a chunk of it.
  claim before Storage.read(_, _, _, size) { size <= budget.chunk_size }

  // Whatever file the card holds, it isn't called safe unless that file is on each drive.
  claim every file: File {
    if listing.is_on_card(card, file) and result.verdict() is :safe_to_erase {
      every drive: Drive {
        any outcome in result.outcomes { verdict.is_backed_up(outcome, card, file, drive) }
      }
    }
  }

  // The second look is a new listing of this card, made once all the copying was over.
  claim if result.second_look is some(look) {
    last listing.list_card(card, _) returned look
      and after transfer.transfer returned _ { listing.list_card(card, _) called }
  }

  found = listing.list_card(card, budget.patience)
  var report = Report { card, listing: found, outcomes: [], second_look: none }
  var drives = copy Drive.all[..]
  for file in found.files {
    if tasks.is_canceled() { return report }
    report.outcomes.push(transfer.transfer(card, file, drives, budget))
    on_file(report)

    drives.retain(drive => not seems_dead(:drive(drive), report.outcomes))
    if drives.is_empty() or seems_dead(:card(card), report.outcomes) { return report }
  }

  // A file that was added or changed meanwhile would be erased with the rest.
  report.second_look = listing.list_card(card, budget.patience)
  report
}

fn seems_dead(device: Device, outcomes: [Outcome]) -> Bool {
  latest = outcomes.last_items(storage.max_stalled_paths)
  latest.size == storage.max_stalled_paths and latest.all(outcome => {
    outcome.problems.any(problem => problem.device == device and problem.is_stall())
  })
}
