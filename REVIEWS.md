# Reviews

## 2027-01-06, at abe76d1

Three bugs, all seen in the built program. None loses data or calls a card safe wrongly.

### Bugs, worst first

**1. A card or a drive that goes missing costs over half a second for each file that's left.**
- Input: card `one` has 500 files of a few bytes. Run `offload one --to a --to b --report r`, and
  when the progress says `10/500`, run `mv one gone`. That stands for a card that's pulled out, on a
  system that then removes its mount folder.
- Right: `DO NOT ERASE` within seconds, since nothing hangs and there's nothing left to copy. The
  whole run takes 5 s when nothing goes wrong. If `mkdir one` follows the `mv`, it ends in 0.2 s.
- Did: gave the right verdict 276 s later. At that rate, 3,000 pictures would take 28 minutes.
- The same goes for `mv a gone`, where the healthy drive took 285 s to get its copies. With
  `--restore unnamed --from a --from b --into out`, it took 279 s without `a`, and 277 s without
  `out`.

**2. A file of mine can be moved to `set-aside/` with no word of it.**
- Input: `one/f` is a small file, and `a/jobs/r.txt` is a report that I wrote. Drive `a` lags:

      strace -f -o trace -e inject=renameat2,fsync:delay_enter=600ms -P "$PWD/a/jobs" \
        offload one --to a --to b --report jobs/r.txt --timeout 1s

- Right: the file "is moved to `set-aside/`, and standard error says where" (README.md).
- Did: moved it, put the new report in its place and exited 0. Standard error told of neither the
  move nor a timeout, so it looks as if my file was overwritten.
- An edited copy in `originals/` goes the same way when its folder lags. All that's said is
  `verified, after a retry (can't write to a: it timed out)`.

**3. Ctrl-C while a report is being replaced can leave no report at PATH.**
- Input: the same files, with no lag. Run `offload one --to a --to b --report jobs/r.txt`, and have a
  script send SIGINT as soon as `a/jobs/r.txt` is gone. That moment is short, but the script hit it
  30 times in 30.
- Right: PATH has the earlier report or the new one. An earlier report stays there "also after a run
  that saves none" (NOTES.md).
- Did: said `report not saved on a: interrupted`, and left nothing at PATH. The earlier report was in
  `set-aside/`, and nothing said so.

### For the owner to decide

Each of these looks deliberate, and could still hurt. I saw each happen.
- **An old report can say SAFE TO ERASE of a card that isn't.** Offload with `--report`, add a
  picture, run again and press Ctrl-C. The terminal says `DO NOT ERASE` and `report not saved`, but
  PATH still says `one: SAFE TO ERASE`, with no date.
- **A card can be safe with a picture on neither drive,** if both copies are overwritten with the
  same number of bytes while a later file is being copied.
- **Two copies may be one.** With both drives on one disk, and `b`'s copies just hard links to `a`'s,
  the card is safe, with only the warning about one disk. A drive on the card's own disk gets no
  warning. Without `dd`, a card is safe with a warning. Neither warning is in a client's report.
- **RESTORED can be said with a file missing,** if it's removed while a later one is being restored.
- **One link on a card keeps all of it from being restored,** since the card gets no record. It does
  get `DO NOT ERASE`.
- **One bad drive can stop a restore from two.** If `a/records/unnamed` can't be listed,
  `--from a --from b` exits 2, though `--from b` alone restores everything.
- **A file of mine in `.offload-drafts/` is removed** with no word, on a drive or in the `--into`
  folder.

### What else was tried, and held
- 28 odd names (newlines, backslashes, bytes that aren't UTF-8, 255 bytes), each as a file and a
  folder that were offloaded and restored, as a card and as a report's name. 17 other report paths.
- One card given twice, a card inside a card, a drive offloaded as a card, and an empty card. Links
  to cards and drives, at PATH, above it and in place of `.offload-drafts/`.
- A file cut short, replaced or added during a run, a copy cut short, and two runs at once.
- 40 runs signaled at random with SIGINT, SIGTERM or SIGKILL, and then a rerun and a restore.
- Six cards repairing the same damaged copies at once. With `--attempts 1` they get in each other's
  way and some say `DO NOT ERASE`, but every copy is mended. A shared copy that was damaged after
  one card's verdict was mended by the other card.
- A full drive, an I/O error and a hung rename while a report is saved, all made by strace.
- Records whose paths leave the folder.
- 16,000 files took 97 s to offload and 92 s to restore, in step with 2,000. A 4.5 GB file was
  offloaded and restored in 23M with `--memory 20M`.

Not tried: real cards, FAT or exFAT, a real unmount, a folder mounted twice, or a power cut.
