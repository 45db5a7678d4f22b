# Index to the Front
Rearranges a recording so that it can play while it downloads. The index moves to the front, and the
sound, picture and chapter samples are interleaved in time order. [FORMAT.md](FORMAT.md) describes
the container, which is invented, and [NOTES.md](NOTES.md) has the rules.

    $ stet build -o tmp/index-to-front
    $ tmp/index-to-front examples/episode.reel tmp/ready.reel
    before: playback starts after 5925 of 5925 bytes
    after:  playback starts after 1044 of 6021 bytes

The output may be the input itself, or `-` for standard output. A file is only replaced once all of
the new one is on disk. The report goes to standard error, and also counts any wide offsets and any
unused bytes that were left out. The exit code is 1 for a damaged recording, and 2 for a wrong
command line or a file that can't be read or written.

Samples are copied in pieces of 256 KiB, and the old and new indexes are held in memory. A recording
of 5 GB, with 830,000 samples in three hours, took 57 MB, and no longer than a plain copy of it.

## What's proved
- Given the chunks' sizes and the index's size with narrow offsets, the chunks are placed back to
  back after the grown index, and an offset is wide exactly when a narrow one can't reach. With any
  fewer wide offsets, a narrow one would be out of reach.
- The new index has each track's kind, tick rate, first tick, durations and sizes as they were read,
  and it's written in exactly as many bytes as were worked out for it.
- A run-length table gives back the values that were put in it, and has no two runs that could be
  joined.
- No bytes can crash the index's decoder, short of running out of memory. In an index that it
  accepts, each track's tables agree on how many samples and chunks there are.

Every run checks that the first offset is where the data really starts, and that each narrow offset
fits in its 32 bits.

## What's only tested
- That each sample's bytes arrive where the new index says, that the samples are in time order, that
  the index's bytes follow FORMAT.md, and that the report is right. These are compared with a slow,
  plain version on generated recordings, and the built program's output is checked across 4 GiB.
- That a second run changes nothing.
- That valid recordings are accepted, and damaged ones are refused with a reason. There's no
  checksum, so damage inside a sample is copied as it is.
- That no read or write of samples is larger than a piece.
- That a kill, a power cut, a failing disk or a second run at the same time leaves the old file or
  the new one, and that an input which changes during the run is refused.
