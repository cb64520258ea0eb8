// Finds every file on a card, and keeps track of whatever it couldn't account for.
import system
import ./storage { Card, Patience, Problem }

pub data File { path: Text, size: Size, modified: system.FileTime }

// Something on a card that may hold pictures, but can't be copied.
pub data Gap { path: Text, problem: Problem }

pub data Listing { files: List<File> = [], gaps: List<Gap> = [] }

// Goes on past a folder that can't be read, so that the rest can still be saved, but stops once the
// card no longer answers.
pub fn list_card(card: Card, patience: Patience) -> Listing {
  var listing = Listing {}, waiting = Deque<Text>()
  waiting.push_back("")
  while waiting.pop_front() is some(path) {
    children = visit(card, path, patience, edit listing) catch problem {
      listing.gaps.push(Gap { path, problem })
      if problem.is_stall() or problem.reason is :interrupted { break }
      continue
    }

    for child in children { waiting.push_back(child) }
  }

  listing
}

// Adds a file to the listing, or returns the paths that a folder holds.
fn visit(card: Card, path: Str, patience: Patience, edit listing: Listing) -> List<Text> {
  device = storage.Device.card(card)
  entry = storage.look_up(device, path, patience) else fail Problem { device, reason: :changed }
  match entry {
    :file(size, modified) => {
      listing.files.push(File { path, size, modified })
      []
    }
    :folder => {
      storage.list(device, path, patience)
        .map(name => if path == "" { name } else { "{path}/{name}" })
    }
    :special => fail Problem { device, reason: :not_a_file }
  }
}
