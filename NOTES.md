# Notes

## Rules that must always hold
1. Every sample keeps its bytes, its track and its time. None is lost or added.
2. The index comes first, and no sample is stored after one from a later half second.
3. An offset is wide only when a narrow one can't reach, counting the index's own size.
4. Running the command on its own output changes nothing.
5. A damaged recording is refused with a reason, and a run that fails leaves my files as they were.
6. A recording of any size is copied in small pieces, and its samples are never all in memory.
7. The bytes reported hold the index and everything up to the end of the opening, and one byte fewer
   wouldn't.

## Other rules
- Time is cut into *slots* of half a second, counted from time 0, whenever the recording begins. A
  sample belongs to the slot in which it starts, so one at exactly 0.5 s is in the second.
- The *opening* is the first slot that holds a sound or picture sample. Playback waits for samples
  of every kind in it or before it. A track that begins in a later slot doesn't hold it up, even if
  that's the only sound.
- Within a slot, samples are stored track by track, the lower track first whatever its kind, and
  each track's in their own order.
- Neighboring samples of one track share a chunk, also across slots, and neighboring runs of one
  value are joined.
- Offsets are widened one by one. A track's table has its narrow offsets and then its wide ones, so
  none is wide just because a later one has to be.
- Bytes of the data box that belong to no sample are left out, and the report counts them.
- A recording with no sound or picture samples needs only its index before it can play.
- The input has to be a regular file, since its index may be at the end.
- A run in place fails, and leaves the file alone, if that has been changed, replaced or removed
  meanwhile, even by another run. It looks just before its rename, and can miss a change in between.
- Ctrl-C removes the output's hidden temporary file. A kill or a crash can leave it behind, until
  the next run saves that output. On a pipe that nobody is reading, Ctrl-C takes 5 seconds.
- Standard output may not be redirected to the input. That's refused before anything is written.
- On standard output, a failure while copying leaves a partial recording, and a nonzero exit code.
