# Notes

## Open questions
- **Should a card's verdict wait for the other cards?** Taken as no: it's printed as soon as that
  card is done. So another card with the same picture can still set their shared copy aside, if it
  finds it damaged. Should it then fail to name the new one, that card isn't safe, the old copy is in
  `set-aside/`, and a rerun mends it. Waiting would let one hung card hold up every verdict.

## Rules that must always hold
1. I'm told that a card is safe to erase only when every file on it has been read back from both
   drives and matched to the original's checksum, and every copy was still there after the copying.
2. Different pictures with the same name all survive.
3. A picture has the same name on both drives and on every rerun, whichever card finishes first.
4. A half-written file never passes for a finished one, whatever stops the run, and running again
   finishes the job.
5. Nothing outside my drives is changed, least of all my cards, and nothing of mine on a drive is
   lost. Nothing outside the folders that I give is read.
6. Pictures pass through a fixed amount of memory, so a slow drive makes reading wait. However many
   calls hang, they stay within `--memory`.
7. A card or a drive that stalls never hangs the run, and Ctrl-C always stops it.

## Other rules
- Every regular file counts, even a hidden one. Empty folders, times and permissions aren't copied.
- A link, a special file or a folder that can't be read keeps its card from being safe, and so does
  a file that's added or changed during the run. The rest of the card is still copied.
- The last look at the copies is made only for a card that could otherwise be safe. A copy that it
  doesn't reach, because its drive was given up, doesn't count as verified.
- A card that's moved or swapped for another during its work isn't safe. A swapped drive gets no
  more copies.
- The same picture at the same path on two cards is stored once.
- A copy that can't be opened, read or dropped from memory, after its attempts, is set aside once a
  new one is verified. One that only times out, or is busy, stays put, and the card isn't safe.
- A folder that has a copy's name is left where it is, and the card isn't safe until I move it.
- A name that would pass 255 bytes is shortened before its tag.
- A RAW file and its JPEG or sidecar get different tags, since their contents differ.
- If one drive fails, the other still gets its copies.
- A read is retried where it stalled. A failed write starts its file again. A full drive or a denied
  file isn't retried.
- Each card counts stalls for itself, so a drive that one card gives up is still tried by the others.
  If a listing is given up, the files that it had found are still copied.
- A run doesn't begin if a card or a drive is missing or doesn't open within the time limit, if a
  drive contains or is inside a card or the other drive, if a drive can't be locked or written to,
  or if another run is using a drive.
- While nobody reads the output, as in a pager, the run waits, and Ctrl-C takes up to 10 s.
- A card or a drive whose reads or writes have timed out is read and written in smaller pieces, so it
  may be slower. If so many still hang that there's no room (about 250, with the least memory), a
  call on it waits for room until its time limit, and then counts as a stall.
- `--memory` has to be at least 320K for each card.
