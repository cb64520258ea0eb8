# Notes

## Open questions
None.

## Rules that must always hold
1. I'm told that a card is safe to erase only when every file on it has been read back from both
   drives and matched to the original's checksum, so has its record, and every copy and record was
   still there after the copying. At the verdict each still has its name, unless another card set it
   aside after this card's last look at it. A verdict doesn't wait for other cards.
2. Different pictures with the same name all survive.
3. A picture has the same name on both drives and on every rerun, whichever card finishes first.
4. A half-written file never passes for a finished one, whatever stops the run, and running again
   finishes the job.
5. Nothing outside my drives is changed, least of all my cards, and nothing of mine on a drive is
   lost. Nothing outside the folders that I give is read.
6. Pictures pass through a fixed amount of memory, so a slow drive makes reading wait. However many
   calls hang, they stay within `--memory`.
7. A card or a drive that stalls never hangs the run, and Ctrl-C always stops it.
8. A card that's called safe can be restored from either undamaged drive alone, with exactly its
   paths and bytes.
9. RESTORED means that every recorded file was read back from my folder and matched.
10. Restoring changes nothing outside my folder, whatever a record says, and loses nothing of mine in
    it.
11. A report says of each card exactly what that run's standard output said.
12. A report that can't be saved changes no verdict and no exit code.
13. An earlier stall never makes a read or a write that's answered in time count as one.
14. Unless the run is killed, I'm told of every file that's set aside.
15. On a working drive, after Ctrl-C, either PATH has the new report, or it's as it was and I'm told
    `report not saved`.

## Other rules
- Every regular file counts, even a hidden one. Empty folders, times and permissions aren't copied.
- A link, a special file or a folder that can't be read keeps its card from being safe, and so does
  a file that's added or changed during the run. The rest of the card is still copied.
- The limit on a path counts its bytes as the system has them, even if they aren't UTF-8. On a card
  only files count, so an empty folder may have a longer one.
- The last look at the copies is made only for a card that could otherwise be safe. A copy that it
  doesn't reach, because its drive was given up, doesn't count as verified.
- A card that's moved or swapped for another during its work isn't safe. A swapped drive gets no
  more copies.
- The same picture at the same path on two cards is stored once.
- A copy that can't be opened, read or dropped from memory, after its attempts, is set aside once a
  new one is verified. One that only times out, or is busy, stays put, and the card isn't safe.
- If the move that sets a copy aside times out, that copy no longer counts in this run even if it then
  reads well, since the move may still land. Only a new one in its place does.
- A folder that has a copy's name is left where it is, and the card isn't safe until I move it.
- A name that would pass 255 bytes is shortened before its tag.
- A RAW file and its JPEG or sidecar get different tags, since their contents differ.
- If one drive fails, the other still gets its copies.
- A read is retried where it stalled. A failed write starts its file again. A full drive or a denied
  file isn't retried.
- Something that has gone missing is retried too. But each card's work waits only four times for a
  card, a drive or the `--into` folder, a few seconds in all, until that works again. Every file
  that's left is still tried once, so a folder that comes back is used.
- Each card counts stalls for itself, so a drive that one card gives up is still tried by the others.
  If a listing is given up, the files that it had found are still copied.
- A run doesn't begin if a card or a drive is missing or doesn't open within the time limit, if a
  drive contains or is inside a card or the other drive, if a drive can't be locked or written to,
  or if another run is using a drive.
- While nobody reads the output, as in a pager, the run waits, and Ctrl-C takes up to 10 s.
- A card or a drive whose reads or writes have timed out is read and written in smaller pieces, so it
  may be slower. If so many still hang that there's no room (about 250, with the least memory), a
  call on it waits for room until its time limit, and then counts as a stall. One that gets room
  then has its whole time limit.
- `--memory` has to be at least 320K for each card.

Records:
- An empty card gets no record. Nor does one whose listing gives a path twice, as a damaged card's
  can, so it isn't safe.
- Cards with the same paths and contents share a record, and are restored once.
- A record stays even if its card then fails a last look. A card that has changed gets another.
- A record is looked at after the copies, and only if they were all still there.

Reports:
- PATH is bad if it begins or ends with `/`, or has a name that's empty, `.` or `..`. The program's
  own names are matched as exFAT would, whatever their case and with any dots at the end.
  In `records/`, only a shoot's or a record's name is refused, so `records/smith/offload.txt` is
  allowed.
- An earlier report is set aside like any other file, since it can't be told from one that I wrote. So
  each rerun whose verdicts differ leaves one more in `set-aside/`.
- A report is drafted, read back and retried as a copy is, on each drive by itself, even one that a
  card gave up. One that's already there with the same text is left alone.
- A link at PATH is set aside, and isn't followed. A folder at PATH, or a link or a file that has the
  name of a folder above it, stays, and the report isn't saved on that drive.
- An earlier report stays at PATH until a new one is verified.
- Ctrl-C after the last verdict stops the saving too, unless the report has begun to take its place.
  After any Ctrl-C once the cards are begun, each drive that didn't get the report has its
  `report not saved`.
- If the report has its name, but isn't synced 5 s after Ctrl-C, I'm told `report saved`, and that it
  was interrupted before it was synced.

Restoring:
- A file that a failing drive won't give up is "no good copy", with the drive's reason beside it. An
  incomplete card also lists the faults that the other drive made up for.
- A record's name is 32 lower-case hex digits and `.sha256`. It's bad unless it's, byte for byte, what
  offloading would write: so if it's empty or unsorted, or has one path as both a file and a folder.
- All the records are read first, and then the cards are restored one at a time. So `--memory` has to
  be at least 320K, however many there are.
- A record or a copy that doesn't match is read again, up to `--attempts` times, before it's passed
  over.
- A link is in the way even if it leads to the right file, and so is a link or a file that has the
  name of a folder above.
- Each card counts stalls for itself, among the files that it asks of that drive, its record included.
  With every drive given up, the files that are already in the folder still count.
- After Ctrl-C, every card still gets its verdict.
- The two drives mustn't overlap each other either. They aren't locked.
