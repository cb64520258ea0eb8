# Notes

## Rules that must always hold
1. I'm told that a card is safe to erase only when every file on it has been read back from both
   drives and matched to the original's checksum, so has its record, and every copy and record was
   still there after the copying. At the verdict each still has its name, unless another card set it
   aside after this card's last look at it.
2. Different pictures with the same name all survive, each under a name that's the same on both
   drives and on every rerun, whichever card finishes first.
3. A half-written file never passes for a finished one, whatever stops the run, and running again
   finishes the job.
4. Nothing is changed outside my drives, least of all my cards, or when restoring, outside my folder,
   whatever a record says. Nothing outside the folders that I give is read.
5. Nothing of mine on a drive or in my folder is lost. Unless the run is killed, I'm told of every
   file that's set aside.
6. Pictures pass through a fixed amount of memory, so a slow drive makes reading wait. However many
   calls hang, they stay within `--memory`.
7. A card or a drive that stalls never hangs the run, and Ctrl-C always stops it. An earlier stall
   never makes a read or a write that's answered in time count as one.
8. A card that's called safe can be restored from either undamaged drive alone, with exactly its
   paths and bytes.
9. RESTORED means that every recorded file was read back from my folder and matched.
10. A report says of each card exactly what that run's standard output said, and one that can't be
    saved changes no verdict and no exit code.
11. On a working drive, after Ctrl-C, either PATH has the new report, or it's as it was and I'm told
    `report not saved`.

## Other rules
Beginning and ending:
- A run doesn't begin if a folder that I give is missing or doesn't open within the time limit, or if
  one that it would change can't be locked or written to, or is in use by another run.
- `--memory` has to be at least 320K for each card. A restore reads all the records first and then
  takes one card at a time, so 320K is enough for it.
- While nobody reads the output, as in a pager, the run waits, and Ctrl-C takes up to 10 s.
- Once the cards are begun, each gets its verdict even after Ctrl-C.

Copies:
- Every regular file counts, even a hidden one. Empty folders and permissions aren't copied.
- If part of a card can't be copied, the rest still is. If one drive fails, the other still gets its
  copies. A drive that's swapped for another gets no more.
- The limit on a path counts its bytes as the system has them, even if they aren't UTF-8. On a card
  only files count, so an empty folder may have a longer one.
- The same picture at the same path on two cards is stored once. A RAW file and its JPEG or sidecar
  get different tags, and a name that would pass 255 bytes is shortened before its tag.
- A folder that has a copy's or a record's name isn't set aside, and nor is a copy that's busy. The
  card then isn't safe.
- If the move that sets a copy aside times out, that copy no longer counts in this run even if it then
  reads well, since the move may still land. Only a new one in its place does.
- The last look is made only for a card that could otherwise be safe: first at the copies, and at the
  record only if they were all there. A copy that it doesn't reach, because its drive was given up,
  doesn't count as verified.

Retrying and giving up:
- A read is retried where it stalled, and a failed write starts its file again. When restoring, a
  record or a copy that doesn't match is read again before it's passed over. A full drive or a denied
  file isn't retried.
- Something that has gone missing is retried too. But each card's work waits only four times for a
  card, a drive or the `--into` folder, until that works again. Every file that's left is still tried
  once, so a folder that comes back is used.
- Each card counts stalls for itself, so a drive that one card gives up is still tried by the others.
  A restore counts among the files that it asks of that drive, the record included.
- If a listing is given up, the files that it had found are still copied. If a restore gives up every
  drive, the files that are already in the folder still count.
- If so many reads or writes still hang on a device that there's no room (about 250, with the least
  memory), a call on it waits for room until its time limit, and then counts as a stall. One that
  gets room then has its whole time limit.

Records:
- An empty card gets no record. Nor does one whose listing gives a path twice, as a damaged card's
  can, so it isn't safe.
- Cards with the same paths and contents share a record, and are restored once. A card that has
  changed gets another. A record isn't taken back if its card then fails the last look.
- A record's name is 32 lower-case hex digits and `.sha256`. It's bad unless it's, byte for byte, what
  offloading would write: so if it's empty or unsorted, or has one path as both a file and a folder.

Reports:
- PATH is bad if it begins or ends with `/`, or has a name that's empty, `.` or `..`. The program's
  own names are matched as exFAT would, whatever their case and with any dots at the end.
  In `records/`, only a shoot's or a record's name is refused, so `records/smith/offload.txt` is
  allowed.
- A report is retried as a copy is, on each drive by itself, even one that a card gave up.
- A report isn't saved on a drive that has a folder at PATH, or a link or a file that has the name of
  a folder above it.
- If the report has its name, but isn't synced 5 s after Ctrl-C, I'm told `report saved`, and that it
  was interrupted before it was synced.

Restoring:
- The two drives mustn't overlap each other, and they aren't locked.
- A file that a failing drive won't give up is "no good copy", with the drive's reason beside it. An
  incomplete card also lists the faults that the other drive made up for.
- A link is in the way even if it leads to the right file, and so is a link or a file that has the
  name of a folder above.
