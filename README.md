# Index to the Front
This command rearranges a recording, such as a podcast episode, so that it can play while it
downloads.

A recording has tracks of sound, pictures and chapter titles, and each track is a series of small
parts called *samples*. Its *index* says when each sample plays and where it is in the file. An
upload often has its index at the end, so nothing plays until the whole file has arrived. The
command moves the index to the front, and stores the samples in the order that a player needs them,
half a second at a time. It doesn't change the samples themselves.

It works on REEL files, an invented format that [FORMAT.md](FORMAT.md) describes.
[NOTES.md](NOTES.md) has the finer rules.

## Rearranging a recording
From the top of this project, build the command, and give it an input and an output:

    $ stet build -o tmp/index-to-front
    $ tmp/index-to-front examples/episode.reel tmp/ready.reel
    before: playback starts after 5925 of 5925 bytes
    after:  playback starts after 1091 of 6021 bytes

Those two lines are the *report*. The first says that a player had to download all 5925 bytes of the
input before it could start. The second says that it only needs the first 1091 of the output's 6021
bytes. Those hold the index, and the samples up to the end of the first half second that has sound
or picture. The output is a little larger because its index has more places to list.

The report can have two more lines:
- `wide offsets: N` counts the places that the new index lists in 8 bytes, where it usually takes 4.
  An *offset* is such a place, and only one that's 4 GiB or more into the file has to be *wide*.
- `unused bytes left out: N` counts the bytes among the input's samples that belonged to none of
  them.

The output may be another file, or `-` for standard output. It may also be the input itself, which
is called a run *in place*.

| Exit code | What it means |
|-|-|
| 0 | The run succeeded. |
| 1 | The recording is damaged. |
| 2 | The command line is wrong, an excerpt was refused, or a file can't be safely read or saved. |

The report goes to standard error, and so does the message that explains a failure.

## Making an excerpt
    index-to-front [--from TIME] [--to TIME] [--without KIND]... INPUT OUTPUT

With any of these options, the output is an *excerpt*: a stretch of time, or only some kinds of
track. TIME is in seconds, written as `90`, `1:30` or `0:01:30`. It may end in a point and one to
three digits, as in `90.5`, `1:30.25` or `0:01:30.125`. KIND is `sound`, `picture` or `chapters`.

    $ tmp/index-to-front --from 3 --to 0:07 examples/episode.reel tmp/trailer.reel
    before: playback starts after 5925 of 5925 bytes
    after:  playback starts after 866 of 2596 bytes
    excerpt: kept 22 of 52 samples
    $ tmp/index-to-front --from 3.2 --to 0:04.85 examples/episode.reel tmp/teaser.reel
    before: playback starts after 5925 of 5925 bytes
    after:  playback starts after 749 of 1359 bytes
    excerpt: kept 10 of 52 samples

The last line of the report says how many of the input's samples are in the excerpt. The `before`
line and any unused bytes are still about the whole input.

An excerpt keeps the samples that start in its stretch of time, and moves them all earlier by the
same amount, which is called the *shift*. A picture or a chapter title that's already showing at
`--from` is *carried in*: it's kept too, and shows from the start. Sound is only cut between
samples. An excerpt can't replace its input, and has to have some sound or picture.

The whole index is read and checked, but only the samples that are kept. So a minute out of a 5 GB
recording took 0.03 s.

## How your files are treated
The command writes a file by a *save*. It writes a hidden temporary file beside the output, waits
until all of that is on disk, and then renames it to the output's name. So an old file is only
replaced by a whole new one. Ctrl-C ends the save and removes the temporary file.

If a run in place would write the very bytes that are there, it leaves the file untouched, with its
date and its hard links. The report and the exit code are the same.

In these cases a run saves nothing, says why, and ends with exit code 2:
- It's a run in place, under any name, and another program has the file open for writing, as an
  uploader may.
- It's a run in place, and the file is replaced or removed meanwhile, even by another run.
- The input is edited or has its permissions changed during the run, or an old output does during
  the save. Putting the file's date back doesn't hide that. Merely reading a file fails no run.
- Standard output is the output, and has been redirected to the input.

The report is left out if standard error leads to the same file, pipe or socket as the recording, as
it can with `2>&1`. A terminal shows both, and a failure's message is always printed.

## Limits
### Recordings and memory
- The input has to be a regular file and not a pipe, since its index may be at the end.
- There's no checksum, so damage inside a sample is copied as it is.
- Samples are copied in pieces of 256 KiB, but the old and new indexes are held in memory. A
  recording of 5 GB, with 830,000 samples in three hours, took 31 MB. Five minutes of two
  uncompressed sound tracks took 13 MiB, but 1.4 GiB when their index had an offset for every
  sample. An index of 2 million offsets took about 200 MB.
- **A crafted file can use up the machine's memory,** whether it's valid or not, since an index's
  memory has no limit. An index of 2 GiB with a false count of offsets took 4 GiB to refuse.

### Excerpts
- **An excerpt may open with a pause of under a second.** Each track counts time in its own *ticks*,
  and `--from` may fall between two of them. The samples are still chosen by the exact time. But to
  keep the tracks in step, the shift is then the latest earlier TIME that's on their ticks.
- If such a shift makes a track's first time or a sample's duration more than 4294967295 ticks, the
  excerpt is refused.
- A picture or a chapter whose new end is between two ticks lasts until the later one.
- **A picture that depends on an earlier one may not show after a cut.** The command doesn't look
  inside samples, so it can't tell which pictures stand by themselves.

### Your files
These apply with or without options.
- A run may fail because its input was renamed, hard-linked or given other permissions meanwhile,
  even a run to another output. The system records those just as it does an edit whose date was put
  back. Nothing is lost, and you can run the command again.
- A run in place goes ahead where the system can't tell whether the file is open for writing, and
  what's written afterward is then lost. Only Linux can tell, and only for a file on a local disk
  that's yours, or anyone's if you're root. Nor can it tell if the run's own standard error is that
  file.
- A run to another output goes ahead even if its input or its output is open for writing. So it may
  copy an unfinished upload. It also replaces any file that arrives at the output's name.
- An edit that keeps the input's size and date is missed if the system doesn't record it, as with
  some writes through a memory mapping, on FAT, or within a clock tick of the last change. A run to
  another output also misses it if the input is then removed or replaced.
- A file that arrives just before a save's rename is lost, and so is any other change in that
  instant. That includes an input that's moved to its excerpt's name.
- A disk that fails after the rename gives exit code 2, with the new file in place.
- A new output's permissions follow the umask, and not the input.
- On standard output, a failure while copying leaves part of a recording, and a nonzero exit code.
  On a pipe that nobody is reading, Ctrl-C takes 5 seconds.
- If you send standard error to the input, as with `2>> INPUT`, the report or the message can be
  written into it.
- A kill or a crash can leave the hidden temporary file behind. The next save of that output removes
  it, but may not if two runs were saving that output.
- If the input is the hidden temporary file that a killed run left for the same output, it's removed
  as a leftover.

## What's proved
`stet prove` shows that the rules below hold for every recording, and not just for those that were
tried. The proofs start from the input's index and the options, once those have been read. They end
with the bytes that are handed over to be written. Reading and writing the files themselves is only
tested. A rule is about the runs that finish, unless it says that something can't crash.

- **Samples are kept.** If the input doesn't change while it's read, each sample has the same bytes
  where the new index says it is as where the old index said it was. Without options, the new index
  has the same tracks, with the same kinds, times and sizes, so no sample is lost or added.
- **An excerpt has exactly the samples that the rules in NOTES.md keep,** in the same tracks, with
  the same sizes, and with the starts and ends given there and above. Every sample that isn't
  carried in goes back by exactly the same time, at every tick rate. Cutting a track can't crash.
- **The shift is the latest TIME, up to `--from`, that keeps the tracks in step.** A TIME is in
  thousandths of a second, so the tracks may share a closer tick that isn't used. The shift is less
  than a second before `--from`, and equals it if that's a whole second.
- **An excerpt is refused if its times don't fit the format,** and never for that reason if they do.
  They always fit if the shift is `--from`.
- **Excerpts that meet share no sound sample, and lose none between them,** if neither leaves out
  sound or is refused. Two excerpts meet if one's `--to` is the other's `--from`.
- **Every excerpt has some sound or picture.** One is only refused as having nothing to play if the
  rules keep none.
- **The index comes first.** The output is the format's signature, the index in FORMAT.md's bytes,
  and then the samples with no gaps. Those index bytes are decoded as the same index again.
- **Samples are in order, by half seconds.** Going by the new index, none is stored after one that
  starts in a later half second. Within one, the lower track comes first, and each track's samples
  are in their own order. Half seconds are counted exactly from time 0, at every tick rate.
- **Short samples don't each get an offset.** A track's samples in one half second share a *chunk*,
  which is a group that's stored back to back and has one offset.
- **Few offsets are wide.** In the new index, an offset is wide exactly when a narrow one can't
  reach, counting the index's own size. With any fewer wide offsets, a narrow one would be out of
  reach.
- **The bytes needed for playback are exact,** both before and after. They hold the index and every
  sample up to the end of the first half second that has sound or picture, and one byte fewer
  wouldn't. So if there's any sound or picture, they hold some. The report's count of wide offsets
  and its size for the output are right too.
- **Checking a file can't crash,** whatever is in it, short of running out of memory. If it's
  accepted, each track's tables agree, no sample or chunk is empty, and the chunks are inside the
  file's data box and share no byte.
- **Samples are copied in pieces.** No read or write of them is larger than a piece. That the pieces
  are small is only tested.
- **Nothing is written until the input has been checked** and the new index worked out. A file is
  then only written by a save that replaces all of it, unless the output is a stream, such as
  standard output.
- **An excerpt is only written after a check has said that its output isn't the input.** That the
  check is right is only tested. It's made at the start, so it says nothing of an input that's moved
  to the output's name during the run.
- **A save looks before it replaces a file.** Once the new file is on disk, a save in place asks
  whether the old one is open for writing. Every save then looks at the output's name, and only
  succeeds if that finds what it expected: the same file, size, times, mode, owner and group, or
  still no file. That it expects the right thing, that the looks are right, and which outputs count
  as files or as in place are only tested.

The rules about samples' bytes and pieces cover the reads and writes that go through
src/transcript.stet. Today all of the copy's do, but that isn't proved. Arithmetic and positions in
lists that aren't proved to be in range are checked as the program runs, and stop it if they aren't.

## What's only tested
`stet test --scripts` runs the tests. Many compare the command with a slow, plain writer and reader
of the format, in src/plain.tests, on generated recordings. Those in src/main.tests and
src/end_to_end/ run the whole command on a simulated machine, and the scripts in test/ run it on the
real one.

- The index and the samples are found in the file, and an index whose runs of equal values aren't
  joined is decoded rightly.
- Valid recordings are accepted and copied to the end without a crash, and those that break
  FORMAT.md in other ways than those above are refused with a reason.
- A second run changes nothing, and neighboring samples of a track share a chunk across half
  seconds.
- The options are read rightly, so two ways of writing a time give the same excerpt, and wrong ones
  are refused.
- An excerpt reads only the samples that it keeps, and a minute out of billions of samples is quick.
- The report's wording is right, and so are its counts of unused bytes and of kept samples.
- A narrow offset reaches 4 GiB. The proofs hold for any reach, and test/large.py runs the command
  on both sides of the real one.
- The samples are never all in memory. test/memory.py checks that the command stays under 48 MiB on
  recordings of 384 MiB, and on five minutes of uncompressed sound and excerpts of them.
- A kill, a power cut, a failing disk or a second run at the same time leaves the old file or the
  new one, and a signal to stop, such as Ctrl-C sends, leaves no temporary file.
- An input that's edited during the run is refused, even with its date put back, and so is one
  that's also standard output.
- A run in place leaves its file alone if another program has replaced it meanwhile, or has it open
  for writing.
- A change to an output's mode, owner or group is never undone, and reading a file fails no run.
- A run in place leaves a file untouched just when it would write the same bytes.
- The report stays out of the recording, wherever the streams lead.
