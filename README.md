# Index to the Front
Rearranges a recording so that it can play while it downloads. The index moves to the front, and the
sound, picture and chapter samples are interleaved by half seconds. [FORMAT.md](FORMAT.md) describes
the container, which is invented, and [NOTES.md](NOTES.md) has the rules.

    $ stet build -o tmp/index-to-front
    $ tmp/index-to-front examples/episode.reel tmp/ready.reel
    before: playback starts after 5925 of 5925 bytes
    after:  playback starts after 1091 of 6021 bytes

The output may be the input itself, or `-` for standard output. A file is only replaced once all of
the new one is on disk. The report goes to standard error, and also counts any wide offsets and any
unused bytes that were left out. It's omitted if standard error leads to the same file or pipe as
the recording, as with `2>&1`, but a failure's message is always printed. The exit code is 1 for a
damaged recording, and 2 for a wrong command line, an excerpt that's refused, or a file that can't
be read or written.

Samples are copied in pieces of 256 KiB, and the old and new indexes are held in memory. A recording
of 5 GB, with 830,000 samples in three hours, took 31 MB. Five minutes of two uncompressed sound
tracks took 13 MiB. Regrouping a copy of those that had an offset for every sample took 1.4 GiB.

**A crafted file can use up the machine's memory,** whether it's valid or not, since an index's
memory has no limit. An index box of 2 GiB with a false count of offsets took 4 GiB to refuse.

## Excerpts
    index-to-front [--from TIME] [--to TIME] [--without KIND]... INPUT OUTPUT

With any of these options, the output is an excerpt: a stretch of time, or only some kinds of track.
TIME is seconds, written as `90`, `1:30` or `0:01:30`, and may end in a point and one to three
digits, as in `90.5`, `1:30.25` or `0:01:30.125`. KIND is `sound`, `picture` or `chapters`.

    $ tmp/index-to-front --from 3 --to 0:07 examples/episode.reel tmp/trailer.reel
    before: playback starts after 5925 of 5925 bytes
    after:  playback starts after 866 of 2596 bytes
    excerpt: kept 22 of 52 samples
    $ tmp/index-to-front --from 3.2 --to 0:04.85 examples/episode.reel tmp/teaser.reel
    before: playback starts after 5925 of 5925 bytes
    after:  playback starts after 749 of 1359 bytes
    excerpt: kept 10 of 52 samples

The picture and the chapter that are showing at `--from` are carried in, and sound is only cut
between samples. An excerpt can't replace its input, and has to have some sound or picture. The
whole index is read and checked, but only the samples that are kept: a minute of that 5 GB recording
took 0.03 s.

**An excerpt may open with a pause of under a second,** if `--from` falls between a track's ticks.
The samples are still chosen by the exact time. But to stay in step, all the tracks go back by the
latest earlier TIME that's on their ticks, which [NOTES.md](NOTES.md) calls the *shift*. If that
makes a first time or a duration more than 4294967295 ticks, the excerpt is refused. A picture or
chapter whose new end is between two ticks lasts until the later one.

**A picture that depends on an earlier one may not show after a cut.** Samples are opaque, so the
command can't tell which pictures stand by themselves.

## Your files
If a run in place would write the very bytes that are there, it leaves the file untouched, with its
date and its hard links. The report and the exit code are the same.

A run in place, under any name, leaves the file alone if another program has it open for writing, as
an uploader may. It says so, with exit code 2. If the input is edited or has its permissions changed
during a run, the exit code is 2 and nothing is saved. The same goes for an old output, while its
replacement is being written. Putting the file's date back doesn't hide that, and merely reading a
file fails no run.

These are the limits to how your files are protected, with or without options:
- A run in place goes ahead where the system can't tell whether the file is open for writing, and
  what's written afterward is then lost. Only Linux can tell, and only for a file on a local disk
  that's yours, or anyone's if you're root. Nor can it tell if the run's own standard error is that
  file.
- A run may fail because its input was renamed, hard-linked or given other permissions meanwhile,
  even a run to another output. Nothing is lost, and it can be run again.
- A run to another output goes ahead even if its input or its output is open for writing. So it may
  copy an unfinished upload. It also replaces any file that arrives at the output's name.
- An edit that keeps the input's size and date is missed if the system doesn't record it, as with
  some writes through a memory mapping, on FAT, or within a clock tick of the last change. A run to
  another output also misses it if the input is then removed or replaced.
- A file that arrives just before the rename is lost, and so is any other change in that instant.
  That includes an input that's moved to its excerpt's name.
- A disk that fails after the rename gives exit code 2, with the new file in place.
- A new output's mode follows the umask, and not the input.
- If you send standard error to the input, as with `2>> INPUT`, the report or the message can be
  written into it.
- A killed run's hidden temporary file can outlast later saves, if two runs were saving that output.
- If the input is the hidden temporary file that a killed run left for the same output, it's removed
  as a leftover.

## What's proved
The proofs start from the input's index and the options, once those have been read. They end with
the bytes that are handed over to be written. Reading and writing the files themselves is only
tested. A rule is about the runs that finish, unless it says that something can't crash.

- **Samples are kept.** If the input doesn't change while it's read, each sample has the same bytes
  where the new index says it is as where the old index said it was. Without options, the new index
  has the same tracks, with the same kinds, times and sizes, so no sample is lost or added.
- **An excerpt has exactly the samples that the rules in NOTES.md keep,** in the same tracks, with
  the same sizes, and with the starts and ends that those rules give. Every sample that isn't
  carried in goes back by exactly the same time, at every tick rate. Cutting a track can't crash.
- **The shift is the latest TIME, up to `--from`, that keeps the tracks in step.** A TIME is in
  thousandths of a second, so the tracks may share a closer tick that isn't used. The shift is less
  than a second before `--from`, and equals it if that's a whole second.
- **An excerpt is refused if its times don't fit the format,** and never for that reason if they do.
  They always fit if the shift is `--from`.
- **Excerpts that meet share no sound sample, and lose none between them,** if neither leaves out
  sound or is refused.
- **Every excerpt has some sound or picture.** One is only refused as having nothing to play if the
  rules keep none.
- **The index comes first.** The output is the signature, the index in FORMAT.md's bytes, and a data
  box with the chunks back to back. Those index bytes are decoded as the same index again.
- **Samples are in order, by half seconds.** Going by the new index, none is stored after one that
  starts in a later half second. Within one, the lower track comes first, and each track's samples
  are in their own order. Half seconds are counted exactly from time 0, at every tick rate.
- **Short samples don't each get an offset.** A track's samples in one half second share a chunk.
- **Few offsets are wide.** In the new index, an offset is wide exactly when a narrow one can't
  reach, counting the index's own size. With any fewer wide offsets, a narrow one would be out of
  reach.
- **The bytes needed are exact,** both before and after. They hold the index and every sample up to
  the end of the first half second that has sound or picture, and one byte fewer wouldn't. So if
  there's any sound or picture, they hold some. The report's count of wide offsets and its size for
  the output are right too.
- **Checking a file can't crash,** whatever is in it, short of running out of memory. If it's
  accepted, each track's tables agree, no sample or chunk is empty, and the chunks are inside the
  data box and share no byte.
- **Samples are copied in pieces.** No read or write of them is larger than a piece. That the pieces
  are small is only tested.
- **Nothing is written until the input has been checked** and the new index worked out. A file is
  then only written by a save that replaces all of it, unless the output is a stream, such as
  standard output.
- **An excerpt is only written after a check has said that its output isn't the input.** That the
  check is right is only tested. It's made at the start, so it says nothing of an input that's moved
  to the output's name during the run.
- **A save looks before it replaces a file.** Once the new file has been flushed, a save in place
  asks whether the old one is open for writing. Every save then looks at its name, and only succeeds
  if that finds what it expected: the same file, size, times, mode, owner and group, or still no
  file. That it expects the right thing, that the looks are right, and which outputs count as files
  or as in place are only tested.

The rules about samples' bytes and pieces cover the reads and writes that go through
src/transcript.stet. Today all of the copy's do, but that isn't proved.

## What's only tested
Most of these are compared with a slow, plain writer and reader of the format, on generated
recordings.

- That the boxes are found and the index is read from the right place, and that an index whose runs
  aren't joined is decoded rightly.
- That valid recordings are accepted and copied to the end without a crash, and that those which
  break FORMAT.md in other ways are refused with a reason. There's no checksum, so damage inside a
  sample is copied as it is.
- That a second run changes nothing, and that neighboring samples of a track share a chunk across
  half seconds.
- That the options are read rightly, so that two ways of writing a time give the same excerpt, and
  that wrong ones are refused.
- That an excerpt reads only the samples that it keeps, and that a minute out of billions of samples
  is quick.
- The counts of unused bytes and of kept samples, and the report's wording.
- That a narrow offset reaches 4 GiB. The proofs hold for any reach, and test/large.py runs the
  built program on both sides of the real one.
- That the samples are never all in memory. test/memory.py checks that the built program stays under
  48 MiB on recordings of 384 MiB, and on the five minutes of uncompressed sound and excerpts of
  them. The indexes' memory grows with the number of chunks: 2 million of those took about 200 MB.
- That a kill, a power cut, a failing disk or a second run at the same time leaves the old file or
  the new one, and that Ctrl-C leaves no temporary file.
- That an input that's edited during the run is refused, even with its date put back, and so is one
  that's also standard output.
- That a run in place leaves its file alone if another program has replaced it meanwhile, or has it
  open for writing.
- That a change to an output's mode, owner or group is never undone, and that reading fails no run.
- That a run in place leaves a file untouched just when it would write the same bytes.
- That the report stays out of the recording, wherever the streams lead.

Sums and indexes that aren't proved to be in range are checked as the program runs, and stop it if
they aren't.
