# Reviews

## 2027-01-08, of fd28d6b
I found three bugs, all about what else happens to a file during a run. I found none in the
rearranging, the excerpts or the report.

### What I tried
- 20,000 generated recordings, most of them cut at or next to a sample's edge, against an exact
  model written from NOTES.md. The bytes, the reports and the refusals matched, and a second run
  changed nothing. They had up to 255 tracks, extreme rates, ties, gaps and shuffled chunks.
- The example cut short at every byte, and 15,000 damaged indexes, against a separate reader. Also a
  recording inside a sample, and some 40 odd ways to write a TIME.
- Recordings of 5 and 8 GB, a track of 2^32 - 1 samples, an index of 29 million chunks, and offsets
  on both sides of 4 GiB, where widening one forces another. The slowest run took 9 s.
- Links, odd names, pipes, closed and full streams, signals, `nohup`, two runs at once, and an input
  that's cut short, edited, replaced or removed during a run.

### Bugs
In each, `in` is a valid recording of 1.7 GB with its index last, so a run takes about 2 s. Each
began in a folder that held nothing else.

1. **A run in place loses an edit that keeps the file's size and time.** Editors that preserve a
   file's date make such edits.

       touch -r in ../date
       index-to-front in in &
       # Once the hidden temporary file has been there for 0.2 s:
       printf NEW | dd of=in bs=1 seek=20 conv=notrunc
       touch -r ../date in

   - Right: it fails and leaves the file alone, as it does without the last `touch`. NOTES.md
     promises that if the file "has been changed", except just before the rename. README.md only
     calls a change of size or time tested, but doesn't give this as a limit.
   - Seen: exit code 0 and the usual report, and `NEW` is nowhere in `in`. With another file as the
     output, and an edit at each end of the data, the output had one of the two, with exit code 0.

2. **A run in place makes a recording public again, if it was made private meanwhile.**

       index-to-front in in &    # Its mode is 644.
       # Once the hidden temporary file has been there for 0.2 s:
       chmod 600 in

   - Right: the mode is still 600 afterward, whether the run fails or finishes. By NOTES.md, a run
     in place leaves alone a file that has been changed meanwhile.
   - Seen: exit code 0, and the mode is back at 644 with no warning, so every user can read it.

3. **A killed run's temporary file stays, if another run was saving the same output.**

       index-to-front in out &
       index-to-front in out &    # Start this 0.2 s into the first one's save.
       sleep 0.5; kill -9 $!; wait
       index-to-front episode.reel out    # The recording in examples/.

   - Right: the last command removes it. NOTES.md says that it stays "until the next run saves that
     output".
   - Seen: a hidden `.out.…-2.saving~` of 960 MB was still there after three more saves of `out`.
     The same happened when both runs were killed.

### Gaps, for the owner to decide
- **An excerpt at a fraction can report a start that has no sound.** With `--from 3.75`,
  examples/episode.reel opens with 0.75 s of silence, which is the first open question in NOTES.md.
  That question doesn't say that the sound then misses the opening: the 873 bytes reported hold just
  the index, a picture and a chapter. With `--without chapters`, the pause is 0.03 s.
- **The pause can be longer than the tracks need,** since the shift has to be a whole number of
  thousandths. With 48,000 Hz sound and 24 picture ticks a second, `--from 1.124` goes back by 1 s,
  and the sound starts at 0.13 s. Both tracks also have a tick at 26/24 s, which would give 0.05 s.
- **An excerpt only looks once at whether its output is its input.** After `mv in out` during
  `--from 1 in out`, the excerpt replaced the only copy of the recording, with exit code 0.

README.md's other limits are as it says, and the owner has already accepted them. A crafted index of
2 GiB took 4 GiB to refuse, `2>> INPUT` damaged the input, and a leftover temporary file that was
given as the input was removed.

## 2027-01-08, a second review, of 175e45a
I looked where the review above didn't, and found no new bug. The code is the same as it was then,
so that review's three bugs are still open.

### What I tried
- Some 30 roundabout names for the output, most of them leading to the input: through `/dev/fd`,
  `/proc/self`, closed streams, missing folders and linked ones. No excerpt replaced its input.
- 906 runs with one file system call made to fail by `strace`, and limits on file size and open
  files. None left a partial output. A few left an empty temporary file, and for the rest, see the
  third gap below.
- Ctrl-C, once and twice, while copying, while flushing 4 and 16 GB, and during a flush held up for
  8 s. None left a temporary file. Also a link or a pipe planted at the temporary file's name.
- Sockets, non-blocking pipes and a late reader as the output, a name of 254 bytes, and whether a
  run in place keeps the owner and the extended attributes. It does.
- Indexes on both sides of 16 and 32 MiB, where they're read in steps, and a valid one of 4.5 GB.
  Also 4 million chunks stored backward or shuffled, 255 tracks for four hours, and uncompressed
  sound with an offset for every sample. The slowest run took 8 s.
- 1,500 generated recordings in whole seconds, against a build from before fractions (59b5b8d). The
  bytes, reports and exit codes were the same. I also cut each into five parts at fractions. In the
  1,356 where every part's times fit, the parts' sound joined up exactly.

### Gaps, for the owner to decide
Here `in` is examples/episode.reel.

- **The report can end up inside the output, with exit code 0.** From a terminal,
  `nohup index-to-front in - > out` gives 6119 bytes and not 6021, and the command itself refuses
  `out` as damaged. That's because `nohup` sends standard error to standard output, though the user
  didn't ask for it. `2>&1` does the same. README.md only warns of standard error sent to the input.
- **A run in place loses the rest of a paused upload,** if the uploader set the file's full size
  first and has sent the index. I wrote 3000 of 6021 bytes that way, ran the command in place, and
  wrote the rest through the same open file. The run and the writes all succeeded, but the recording
  has zeros from byte 3000 on. Nothing changed during the run, so no rule covers this.
- **A run can fail after it has replaced the output.** Rule 5 in NOTES.md says that a failed run
  leaves the files as they were, while README.md allows "the old file or the new one". With
  `strace -f -e inject=fsync:error=EIO:when=2 index-to-front in old`, the exit code is 2 and the
  message is `"old": the system reported an error`. But `old` now holds the whole new recording, and
  nothing says so.
- **A file that arrives just before the rename is lost,** as NOTES.md admits. I renamed a new upload
  onto `in` at a random moment in the first 10 ms of a run in place. It was lost in 9 of 300 tries,
  with exit code 0. The window was under 1 ms on an idle disk, and up to 16 ms on a busy one.
- **A private recording's output is public.** With `in` at mode 600 and a umask of 022, a new output
  or excerpt is 644. `cp` gives 600.
- **A second run in place keeps the bytes, but still replaces the file.** Its date becomes now, and
  a hard link to it becomes a separate copy. So a nightly run over a folder makes every recording
  look new to a backup, although SPEC.md says that such a run "changes nothing".
