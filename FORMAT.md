# The REEL container
A recording has tracks, and each track is a series of opaque samples. A *chunk* is one or more
consecutive samples of a track that are stored back to back. The *index* says when each sample plays
and where each chunk is. All numbers are unsigned and big-endian.

## The file
| Bytes | Field |
|-|-|
| 8 | The signature: `REEL`, and then the version, `00 00 00 01` |
| … | An index box and a data box, in either order, and nothing after them |

A box is a tag of 4 bytes (`indx` or `data`), the size of its body in 8 bytes, and then the body.
The data box's body holds the chunks, in any order. They may have gaps between them, but may not
overlap.

## The index box
Its body is the number of tracks in 1 byte, and then each track. A track is known by its position.

| Bytes | Field |
|-|-|
| 1 | The kind: 0 for sound, 1 for picture and 2 for chapters |
| 4 | Ticks in a second, at least 1 |
| 4 | The time of the first sample, in ticks |
| runs | Each sample's duration in ticks, which is how much later the next one plays. It may be 0 |
| runs | Each sample's size in bytes, at least 1 |
| runs | Each chunk's number of samples, at least 1 |
| 4 | The number of narrow offsets |
| 4 each | Narrow offsets: where each of the first chunks starts, counted from the start of the file |
| 4 | The number of wide offsets |
| 8 each | Wide offsets: the same for the remaining chunks |

The three tables of runs have to account for the same number of samples, and each chunk has one
offset. A track may have no samples.

## A table of runs
| Bytes | Field |
|-|-|
| 4 | The number of runs |
| 8 each | A run: a count of at least 1, and then the value that's repeated, in 4 bytes each |

A table's counts add up to less than 2^32.
