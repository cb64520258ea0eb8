# Notes

## Open questions
- **Is an empty card erasable?** Taken as no. A reader with no card in it looks like an empty
  folder, and "safe to erase" would then be said of pictures that were never seen.
- **Must the two drives be on different disks?** The spec says that they're folders, so two folders
  on one disk get a warning, and still count as two copies.

## Rules that must always hold
1. I'm told that a card is safe to erase only when every file on it has been read back from both
   drives and matched to the original's checksum.
2. Different pictures with the same name all survive.
3. A picture has the same name on both drives and on every rerun, whichever card finishes first.
4. A half-written file never passes for a finished one, whatever stops the run, and running again
   finishes the job.
5. My cards are never changed, and nothing that I have on a drive is overwritten.
6. Pictures pass through a fixed amount of memory, so a slow drive makes reading wait.
7. A card or a drive that stalls never hangs the run, and Ctrl-C always stops it.

## Other rules
- Every regular file counts, even a hidden one. Empty folders, times and permissions aren't copied.
- A link, a special file or a folder that can't be read keeps its card from being safe, and so does
  a file that's added or changed during the run. The rest of the card is still copied.
- A card or a drive fails from the moment that its name leads to another folder, or to none.
- The same picture at the same path on two cards is stored once.
- A folder that has a copy's name is left where it is, and the card isn't safe until I move it.
- A name that would pass 255 bytes is shortened before its tag.
- A RAW file and its JPEG or sidecar get different tags, since their contents differ.
- If one drive fails, the other still gets its copies.
- A read is retried where it stalled. A failed write starts its file again. A full drive or a denied
  file isn't retried.
- After three files in a row stall on a card or a drive, that card's work goes on without it. A
  listing likewise ends after three files or folders in a row stall.
- A run doesn't begin if a card or a drive is missing or doesn't open within the time limit, if a
  drive contains or is inside a card or the other drive, or if another run is using a drive.
- `--memory` has to be at least 320K for each card.
