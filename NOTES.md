# Notes

## Rules that must always hold
1. Without options, every sample keeps its bytes, its track and its time. None is lost or added.
2. The index comes first, and no sample is stored after one from a later half second.
3. An offset is wide only when a narrow one can't reach, counting the index's own size.
4. Running the command on its own output, with no options, changes nothing. In place, it doesn't
   touch the file.
5. A damaged recording is refused with a reason.
6. My files are safe, apart from the limits that README.md gives. A run that fails leaves them as
   they were, and an excerpt never changes its input. No run loses what another program writes to my
   recording, or undoes a change to its permissions.
7. When a run succeeds, its output holds the recording and nothing else.
8. A recording of any size is copied in small pieces, and its samples are never all in memory.
9. The bytes reported hold the index and everything up to the end of the opening, and one byte fewer
   wouldn't.
10. An excerpt has exactly the samples that the rules below keep, with their bytes and tracks,
    however its times are written. Its tracks stay exactly in step: every sample that isn't carried
    in goes back by the same time.
11. Excerpts that meet, such as 0 to 60 and 60 to 120, share no sound sample and lose none between
    them.

## Other rules
- Time is cut into *slots* of half a second, counted from time 0, whenever the recording begins. A
  sample belongs to the slot in which it starts, so one at exactly 0.5 s is in the second.
- The *opening* is the first slot that holds a sound or picture sample. Playback waits for samples
  of every kind in it or before it. A track that begins in a later slot doesn't hold it up, even if
  that's the only sound.
- Within a slot, samples are stored track by track, the lower track first whatever its kind, and
  each track's in their own order.
- Neighboring samples of one track share a chunk, also across slots, and neighboring runs of one
  value are joined.
- Offsets are widened one by one. A track's table has its narrow offsets and then its wide ones, so
  none is wide just because a later one has to be.
- Bytes of the data box that belong to no sample are left out, and the report counts them.
- A recording with no sound or picture samples needs only its index before it can play.
- The input has to be a regular file, since its index may be at the end.
- A file has *changed* if it's been written to, or given another date, other permissions, or another
  name or hard link. The system records all of those alike. Reading it isn't a change.
- A run fails with exit code 2, and saves nothing, if its input changes meanwhile, or if the file
  that it's replacing changes during the save. It looks just before its rename, and can miss a
  change in between.
- A run in place also fails if its file is replaced or removed, even by another run. A run to
  another output then finishes from the file that it has open, unless that has a new size or date.
- If another output is created, replaced or removed during its save, the save begins again, with the
  permissions of what's there now. So of two runs that save one output, the last to finish wins.
- A run in place fails with exit code 2 if another program has the file open for writing. It asks
  before it reads the recording, so an unfinished upload isn't called damaged, and again just before
  its rename.
- A run in place that would change no byte reads only the index, and works on a read-only file. It's
  still refused if the file is open for writing, or changes meanwhile.
- Ctrl-C removes the output's hidden temporary file. A kill or a crash can leave it behind. The next
  run that saves that output removes it, but may not if two runs were saving it. On a pipe that
  nobody is reading, Ctrl-C takes 5 seconds.
- The report is left out if standard error is the output's file, pipe or socket, under any name. A
  terminal shows both.
- A folder as INPUT is called a folder, with exit code 2.
- Standard output may not be redirected to the input. That's refused before anything is written.
- On standard output, a failure while copying leaves a partial recording, and a nonzero exit code.

### Excerpts
- Even `--from 0` makes an excerpt.
- A TIME counts from the input's time 0, up to 4294967295 seconds. Its first field has any number of
  digits, as in `90:00`. Each later one has two, and is under 60. The last may be followed by a
  point and one to three digits.
- `--from` is 0 if it's left out. Without `--to` there's no end, and `--to` may be past the
  recording's end. Giving either twice is refused.
- A sample is kept if its kind isn't left out, and it starts at or after `--from` and before `--to`.
  Those are compared exactly, even between ticks. Its time goes back by the shift.
- The *shift* is the latest TIME, no later than `--from`, that's on a tick of every track in which a
  kept sample starts at or after `--from`. So it's `--from` itself whenever that can be done, as it
  always can in whole seconds. It stays in thousandths, even where the tracks share a closer tick,
  or the pause that it leaves fills the first half second.
- A picture or chapter sample that starts before `--from` and ends after it is *carried in*. It
  plays at 0, and its end goes back by the shift. One that would last beyond `--to` is shortened to
  end there. A sample ends at its start plus its duration, the last one too.
- An end that would be between two of the excerpt's ticks goes to the later one.
- Sound is never carried in or shortened.
- Every track keeps its position, kind and tick rate. One with no samples gets a first time of 0.
- An excerpt is laid out like any other output, by its new times.
- In the report, "before" and the unused bytes are about the whole input. The last line counts the
  samples of every kind, with those that were carried in.
- These are refused with exit code 2 before anything is written, in this order: a wrong TIME or
  KIND, or a `--to` that's no later than `--from`; an output that's the input under any name, even
  standard output; a shift before `--from` that makes a first time or a duration too large for its 4
  bytes; and an excerpt with no sound or picture sample. Damage anywhere in the recording is found
  before the last two of those, and gives exit code 1.
