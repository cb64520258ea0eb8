// Finds every file on a card, and keeps track of whatever it couldn't account for.
import ./naming
import ./stalls { Stalls }
import ./storage { Patience, Problem, Source, Storage, Times }

pub data File { path: Text, size: Size, times: Times }

// Something on a card that may hold pictures, but can't be copied.
pub data Gap { path: Text, problem: Problem }

// It's cut short if the card was given up with paths still to try.
pub data Listing { files: List<File> = [], gaps: List<Gap> = [], is_cut_short: Bool = false }

// Whether `path` is the file at `target`, or one of the folders that lead to it.
spec fn leads_to(path: [u8], target: [u8]) -> Bool {
  path.is_empty() or path == target or (path + ['/']).is_prefix_of(target)
}

// A proof can't know that a card stays as it is, so this is the condition of claims about one: each
// answer was as it would be with `file` on the card. That is, the file was described as it is, and
// each folder above it was called a folder and showed a name that leads to it.
pub spec fn is_on_card(card: Source, file: File) -> Bool {
  (every Storage.look_up(device, path) returned answer {
    if device == :source(card) and leads_to(path, file.path) and answer is :ok(some(entry)) {
      entry == if path == file.path { :file(file.size, file.times) } else { :folder }
    }
  })
    and (every Storage.list(device, folder) returned answer {
      if device == :source(card) and leads_to(folder, file.path) and answer is :ok(names) {
        any name in names {
          if folder == "" {
            leads_to(name, file.path)
          } else {
            leads_to("{folder}/{name}", file.path)
          }
        }
      }
    })
}

// Goes on past a folder that can't be read, so that the rest can still be saved, but stops once the
// card no longer answers.
pub fn list_card(card: Source, patience: Patience) -> Listing {
  // No file is left out, however deep it is, unless a gap is recorded.
  claim every file: File {
    if is_on_card(card, file) and result.gaps.is_empty() { result.files.has(file) }
  }

  claim every file in result.files { not naming.is_too_long(file.path) }

  // A change between two answers would make that claim say nothing.
  claim never uses Storage except [Storage.look_up, Storage.list]

  var listing = Listing {}, waiting = Deque<Text>(), stalls = Stalls(patience)
  waiting.push_back("")
  while waiting.pop_front() is some(path) {
    invariant every file: File {
      if is_on_card(card, file) and listing.gaps.is_empty() {
        listing.files.has(file) or any next in waiting.items() { leads_to(next, file.path) }
      }
    }

    children = visit(card, path, patience, edit listing) catch problem {
      listing.gaps.push(Gap { path, problem })
      stalls.count([:source(card)], [problem])
      listing.is_cut_short = stalls.is_dead(:source(card)) and not waiting.is_empty()
      if listing.is_cut_short or problem.reason is :interrupted { break }
      continue
    }

    stalls.count([:source(card)], [])
    spec earlier = waiting.items()
    for index, child in children {
      invariant waiting.items() == earlier + children[..index]

      waiting.push_back(child)
    }
  }

  listing
}

// Adds a file to the listing, or returns the paths that a folder holds.
fn visit(card: Source, path: Str, patience: Patience, edit listing: Listing) -> List<Text> {
  claim listing.gaps == old listing.gaps
  claim every file in old listing.files { listing.files.has(file) }
  claim every file: File {
    if succeeds and is_on_card(card, file) and leads_to(path, file.path) {
      listing.files.has(file) or any child in result { leads_to(child, file.path) }
    }
  }

  device = storage.Device.source(card)
  entry = storage.look_up(device, path, patience) else fail Problem { device, reason: :changed }
  match entry {
    :file(size, times) => {
      if naming.is_too_long(path) { fail Problem { device, reason: :path_too_long } }
      listing.files.push(File { path, size, times })
      []
    }
    :folder => {
      storage.list(device, path, patience)
        .map(name => if path == "" { name } else { "{path}/{name}" })
    }
    :special => fail Problem { device, reason: :not_a_file }
  }
}
