# Reviews

## 2027-01-06, at abe76d1

Three bugs, all seen in the built program. None loses data or calls a card safe wrongly.

### Bugs, worst first

**1. A card or a drive that goes missing costs over half a second for each file that's left.**
- Input: card `one` has 500 files of a few bytes. Run `offload one --to a --to b --report r`, and
  when the progress says `10/500`, run `mv one gone`. That stands for a card that's pulled out, on a
  system that then removes its mount folder.
- Right: `DO NOT ERASE` within seconds, since nothing hangs and there's nothing left to copy. The
  whole run takes 5 s when nothing goes wrong. If `mkdir one` follows the `mv`, it ends in 0.2 s.
- Did: gave the right verdict 276 s later. At that rate, 3,000 pictures would take 28 minutes.
- The same goes for `mv a gone`, where the healthy drive took 285 s to get its copies. With
  `--restore unnamed --from a --from b --into out`, it took 279 s without `a`, and 277 s without
  `out`.

**2. A file of mine can be moved to `set-aside/` with no word of it.**
- Input: `one/f` is a small file, and `a/jobs/r.txt` is a report that I wrote. Drive `a` lags:

      strace -f -o trace -e inject=renameat2,fsync:delay_enter=600ms -P "$PWD/a/jobs" \
        offload one --to a --to b --report jobs/r.txt --timeout 1s

- Right: the file "is moved to `set-aside/`, and standard error says where" (README.md).
- Did: moved it, put the new report in its place and exited 0. Standard error told of neither the
  move nor a timeout, so it looks as if my file was overwritten.
- An edited copy in `originals/` goes the same way when its folder lags. All that's said is
  `verified, after a retry (can't write to a: it timed out)`.

**3. Ctrl-C while a report is being replaced can leave no report at PATH.**
- Input: the same files, with no lag. Run `offload one --to a --to b --report jobs/r.txt`, and have a
  script send SIGINT as soon as `a/jobs/r.txt` is gone. That moment is short, but the script hit it
  30 times in 30.
- Right: PATH has the earlier report or the new one. An earlier report stays there "also after a run
  that saves none" (NOTES.md).
- Did: said `report not saved on a: interrupted`, and left nothing at PATH. The earlier report was in
  `set-aside/`, and nothing said so.

### For the owner to decide

Each of these looks deliberate, and could still hurt. I saw each happen.
- **An old report can say SAFE TO ERASE of a card that isn't.** Offload with `--report`, add a
  picture, run again and press Ctrl-C. The terminal says `DO NOT ERASE` and `report not saved`, but
  PATH still says `one: SAFE TO ERASE`, with no date.
- **A card can be safe with a picture on neither drive,** if both copies are overwritten with the
  same number of bytes while a later file is being copied.
- **Two copies may be one.** With both drives on one disk, and `b`'s copies just hard links to `a`'s,
  the card is safe, with only the warning about one disk. A drive on the card's own disk gets no
  warning. Without `dd`, a card is safe with a warning. Neither warning is in a client's report.
- **RESTORED can be said with a file missing,** if it's removed while a later one is being restored.
- **One link on a card keeps all of it from being restored,** since the card gets no record. It does
  get `DO NOT ERASE`.
- **One bad drive can stop a restore from two.** If `a/records/unnamed` can't be listed,
  `--from a --from b` exits 2, though `--from b` alone restores everything.
- **A file of mine in `.offload-drafts/` is removed** with no word, on a drive or in the `--into`
  folder.

### What else was tried, and held
- 28 odd names (newlines, backslashes, bytes that aren't UTF-8, 255 bytes), each as a file and a
  folder that were offloaded and restored, as a card and as a report's name. 17 other report paths.
- One card given twice, a card inside a card, a drive offloaded as a card, and an empty card. Links
  to cards and drives, at PATH, above it and in place of `.offload-drafts/`.
- A file cut short, replaced or added during a run, a copy cut short, and two runs at once.
- 40 runs signaled at random with SIGINT, SIGTERM or SIGKILL, and then a rerun and a restore.
- Six cards repairing the same damaged copies at once. With `--attempts 1` they get in each other's
  way and some say `DO NOT ERASE`, but every copy is mended. A shared copy that was damaged after
  one card's verdict was mended by the other card.
- A full drive, an I/O error and a hung rename while a report is saved, all made by strace.
- Records whose paths leave the folder.
- 16,000 files took 97 s to offload and 92 s to restore, in step with 2,000. A 4.5 GB file was
  offloaded and restored in 23M with `--memory 20M`.

Not tried: real cards, FAT or exFAT, a real unmount, a folder mounted twice, or a power cut.

## 2027-01-06, a second review, at fa51bc1

The code is the same as above, so those three bugs are still open. Here are three more, all seen in
the built program. None of them destroys a file.

### Bugs, worst first

**4. After a stall, a slow but working card or drive can time out on everything that's left.**
- Input: card `one` has IMG_01 to IMG_10, of 8 MiB each. Each read of IMG_01 takes 1.5 s, and each
  read of the others takes 0.1 s. Run `offload one --to a --to b --timeout 1s`. I delayed each
  `preadv2` with a small tracer, since strace can't give two files different delays.
- Right: 9 of 10 files are saved, as they are without the 0.1 s lag. With just that lag, on all ten,
  the card is safe in 6 s. NOTES.md says only that a card that has timed out "may be slower".
- Did: saved 0 of 10, and gave the card up. A rerun did the same. The verdict says to raise
  `--max-stalls`, but with 100 all ten files timed out.
- The default options also saved 0 of 10, with delays of 31 s and 2 s. Restoring from such a drive
  restored 0 of 10, and said `no good copy` of good ones.
- One hiccup is enough, and strace can show that. With the same files, this is safe in 6 s:

      strace -f -o trace -e inject=pwrite64:delay_enter=200ms \
        offload one --to a --to b --timeout 1s

  Now, on empty drives, send `offload` SIGSTOP once `a`'s first draft has some bytes, and SIGCONT 2 s
  later, as Ctrl-Z and `fg` would. It saved 0 of 10 and gave up both drives, 3 times in 3.
- These delays are per call, whatever its size. I don't know how far a real device lags that way.

**5. A card with a very long path is called safe, but can't be restored.** No camera makes such a
path, though another folder that's given as a card could have one.
- Input: `one` has 20 nested folders with names of 199 bytes, and in the last a small file with a
  name of 60 bytes, so 4,060 in all. Run `offload one --to a --to b`, and then
  `offload --restore unnamed --from a --from b --into out`.
- Right: `RESTORED`, or else `DO NOT ERASE` in the first place (rule 8 in NOTES.md).
- Did: said `SAFE TO ERASE`, and then `INCOMPLETE`, with `no good copy` and, of each drive,
  `the system reported an error`. Each rerun of the offload moved both good copies to `set-aside/`,
  and called the card safe again.
- A path of 4,000 bytes is restored, and one of 4,200 gets `DO NOT ERASE`.

**6. With `--attempts 1`, Ctrl-C can blame a healthy card or drive.**
- Input: `one` has 300 small files, already offloaded. Run `offload one --to a --to b --attempts 1`,
  and send SIGINT to its whole process group, as a terminal does.
- Right: `interrupted` is the only reason, since nothing is wrong with the card.
- Did: also said `can't read one: the system reported an error`, in 12 runs of 100. Restoring said
  so of the drive or the folder in 16 of 100. With the default attempts, offloading never did.

### For the owner to decide

Each of these looks deliberate, and could still hurt. I saw each happen.
- **If one drive fails, the healthy one gets the copies but no record.** The card does get
  `DO NOT ERASE`. But if it's then lost, restoring from the healthy drive says `no records`.
- **A restore from one drive can miss a whole card and exit 0,** if that drive has lost the card's
  record. Its pictures are all still there, and nothing tells of them.
- **A file's date is on neither drive.** Copies and restored files get today's. For a clip or a sound
  file with no date inside it, erasing the card loses when it was made.
- **A card whose reads fail slowly is never given up,** so long as each error comes within
  `--timeout`, even if the error is the system's own timeout. Ten such files took 18 s with
  `--timeout 1s`, and all ten were tried.

### What else was tried, and held
- 480 offloads and restores with faults from strace, in 14 kinds of system call: errors, a full disk,
  and reads and writes that fall short. None panicked or lost an edited copy. One error made a move
  to `set-aside/` go unannounced, as in bug 2. The only wrong verdicts and missing reports came from
  a rename that was faked to succeed, and README.md says that the system is trusted. I stopped one
  run, which wrote a byte at a time, after 90 s.
- Each option at its edges, empty or given twice. Folders given as `.`, with `/./`, and with `..`
  after a link. File dates from 1601 to the largest that can be set, and folders 1,100 deep.
- Closed standard streams, a full standard error, SIGHUP under `nohup`, SIGCHLD ignored, and a reader
  of the output that keeps pausing for longer than `--timeout`.
- A report against what a terminal was sent, with control characters and bad UTF-8 in the names.
- 300 cards that share a picture, with 1,024 open files allowed. 80,000 links on a card took 20 s.
- 12 cards of 1 GB in all took 86M by default, 39M with `--memory 40M` and 15M with `--memory 4M`,
  counting the program itself. In the last two runs the system counted 4 GB read from the disk, so
  both readings of the cards and both read-backs did bypass its cache. The first counted 3.2 GB,
  probably as the cards had only just been written.

Not tried: the same things as above.
