# Notes

## Open questions
- **Is an empty card erasable?** Taken as no. A reader with no card in it looks like an empty
  folder, and "safe to erase" would then be said of pictures that were never seen.
- **Must the two drives be on different disks?** The spec says that they're folders, so two folders
  on one disk get a warning, and still count as two copies.

## Rules that must always hold
1. I'm told that a card is safe to erase only when every file on it has been read back from both
   drives and matched to the original's checksum.
2. Different pictures with the same name all survive.
3. A picture has the same name on both drives and on every rerun, whichever card finishes first.
4. A half-written file never passes for a finished one, whatever stops the run, and running again
   finishes the job.
5. My cards are never changed, and nothing that I have on a drive is overwritten.
6. Pictures pass through a fixed amount of memory, so a slow drive makes reading wait.
7. A card or a drive that stalls never hangs the run, and Ctrl-C always stops it.
