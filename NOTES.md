# Notes

## Rules that must always hold
1. Without options, every sample keeps its bytes, its track and its time. None is lost or added.
2. The index comes first, and no sample is stored after one from a later half second.
3. An offset is wide only when a narrow one can't reach, counting the index's own size.
4. Running the command on its own output, with no options, changes nothing. In place, it doesn't
   touch the file.
5. A damaged recording is refused with a reason.
6. My files are safe, apart from the limits that README.md gives. A run that fails leaves them as
   they were, and an excerpt never changes its input. No run loses what another program writes to my
   recording, or undoes a change to its permissions.
7. When a run succeeds, its output holds the recording and nothing else.
8. A recording of any size is copied in small pieces, and its samples are never all in memory.
9. The bytes reported hold the index and everything up to the end of the opening, and one byte fewer
   wouldn't.
10. An excerpt has exactly the samples that the rules below keep, with their bytes and tracks,
    however its times are written. Its tracks stay exactly in step: every sample that isn't carried
    in goes back by the same time.
11. Excerpts that meet, such as 0 to 60 and 60 to 120, share no sound sample and lose none between
    them.

## Other rules
### Layout
- Time is cut into *slots* of half a second, counted from time 0, whenever the recording begins. A
  sample belongs to the slot in which it starts, so one at exactly 0.5 s is in the second.
- The *opening* is the first slot that holds a sound or picture sample. Playback waits for samples
  of every kind in it or before it. A track that begins in a later slot doesn't hold it up, even if
  that's the only sound. A recording with no opening needs only its index.
- Neighboring runs of one value in the index are joined.
- Offsets are widened one by one. A track's table has its narrow offsets and then its wide ones, so
  none is wide just because a later one has to be.

### Files
- A new date is a change to a file, and so is a new name or hard link for an old output. Each fails
  a run as an edit does.
- A run to another output finishes from the file that it has open if its input is replaced or
  removed, unless that file has a new size or date.
- If another output is created, replaced or removed during its save, the save begins again, with the
  permissions of what's there now. So of two runs that save one output, the last to finish wins.
- A run in place also asks whether its file is open for writing before it reads the recording, so an
  unfinished upload isn't called damaged.
- A run in place that would change no byte reads only the index, and works on a read-only file. It's
  still refused if the file is open for writing, or changes meanwhile.
- A folder as INPUT is called a folder.

### Excerpts
- Even `--from 0` makes an excerpt.
- A TIME counts from the input's time 0, up to 4294967295 seconds. Its first field has any number of
  digits, as in `90:00`. Each later one has two, and is under 60.
- `--from` is 0 if it's left out. Without `--to` there's no end, and `--to` may be past the
  recording's end. Giving either twice is refused.
- A sample is kept if its kind isn't left out, and it starts at or after `--from` and before `--to`.
- The shift only has to be on a tick of those tracks in which a kept sample starts at or after
  `--from`. It's used even if the pause that it leaves fills the first half second.
- A picture or chapter sample is carried in if it starts before `--from` and ends after it. It plays
  at 0, and its end goes back by the shift. Any picture or chapter that would last beyond `--to` is
  shortened to end there. A sample ends at its start plus its duration, the last one too.
- Every track keeps its position, kind and tick rate. One with no samples gets a first time of 0.
- An excerpt is laid out like any other output, by its new times.
- The report counts the kept samples of every kind, with those that were carried in.
- These are refused before anything is written, in this order: a wrong TIME or KIND, or a `--to`
  that's no later than `--from`; an output that's the input under any name, even standard output;
  times that don't fit the format; and an excerpt with no sound or picture sample. Damage anywhere
  in the recording is found before the last two of those.
