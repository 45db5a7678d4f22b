# Reviews

## 2027-01-08, of fd28d6b
I found three bugs, all about what else happens to a file during a run. I found none in the
rearranging, the excerpts or the report.

### What I tried
- 20,000 generated recordings, most of them cut at or next to a sample's edge, against an exact
  model written from NOTES.md. The bytes, the reports and the refusals matched, and a second run
  changed nothing. They had up to 255 tracks, extreme rates, ties, gaps and shuffled chunks.
- The example cut short at every byte, and 15,000 damaged indexes, against a separate reader. Also a
  recording inside a sample, and some 40 odd ways to write a TIME.
- Recordings of 5 and 8 GB, a track of 2^32 - 1 samples, an index of 29 million chunks, and offsets
  on both sides of 4 GiB, where widening one forces another. The slowest run took 9 s.
- Links, odd names, pipes, closed and full streams, signals, `nohup`, two runs at once, and an input
  that's cut short, edited, replaced or removed during a run.

### Bugs
In each, `in` is a valid recording of 1.7 GB with its index last, so a run takes about 2 s. Each
began in a folder that held nothing else.

1. **A run in place loses an edit that keeps the file's size and time.** Editors that preserve a
   file's date make such edits.

       touch -r in ../date
       index-to-front in in &
       # Once the hidden temporary file has been there for 0.2 s:
       printf NEW | dd of=in bs=1 seek=20 conv=notrunc
       touch -r ../date in

   - Right: it fails and leaves the file alone, as it does without the last `touch`. NOTES.md
     promises that if the file "has been changed", except just before the rename. README.md only
     calls a change of size or time tested, but doesn't give this as a limit.
   - Seen: exit code 0 and the usual report, and `NEW` is nowhere in `in`. With another file as the
     output, and an edit at each end of the data, the output had one of the two, with exit code 0.

2. **A run in place makes a recording public again, if it was made private meanwhile.**

       index-to-front in in &    # Its mode is 644.
       # Once the hidden temporary file has been there for 0.2 s:
       chmod 600 in

   - Right: the mode is still 600 afterward, whether the run fails or finishes. By NOTES.md, a run
     in place leaves alone a file that has been changed meanwhile.
   - Seen: exit code 0, and the mode is back at 644 with no warning, so every user can read it.

3. **A killed run's temporary file stays, if another run was saving the same output.**

       index-to-front in out &
       index-to-front in out &    # Start this 0.2 s into the first one's save.
       sleep 0.5; kill -9 $!; wait
       index-to-front episode.reel out    # The recording in examples/.

   - Right: the last command removes it. NOTES.md says that it stays "until the next run saves that
     output".
   - Seen: a hidden `.out.…-2.saving~` of 960 MB was still there after three more saves of `out`.
     The same happened when both runs were killed.

### Gaps, for the owner to decide
- **An excerpt at a fraction can report a start that has no sound.** With `--from 3.75`,
  examples/episode.reel opens with 0.75 s of silence, which is the first open question in NOTES.md.
  That question doesn't say that the sound then misses the opening: the 873 bytes reported hold just
  the index, a picture and a chapter. With `--without chapters`, the pause is 0.03 s.
- **The pause can be longer than the tracks need,** since the shift has to be a whole number of
  thousandths. With 48,000 Hz sound and 24 picture ticks a second, `--from 1.124` goes back by 1 s,
  and the sound starts at 0.13 s. Both tracks also have a tick at 26/24 s, which would give 0.05 s.
- **An excerpt only looks once at whether its output is its input.** After `mv in out` during
  `--from 1 in out`, the excerpt replaced the only copy of the recording, with exit code 0.

README.md's other limits are as it says, and the owner has already accepted them. A crafted index of
2 GiB took 4 GiB to refuse, `2>> INPUT` damaged the input, and a leftover temporary file that was
given as the input was removed.
