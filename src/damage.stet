// The reasons that a recording is refused.

pub table Damage     | message: LogLine {
  no_signature       | "it isn't a REEL recording of version 1"
  box_cut_short      | "the file ends in the middle of a box"
  unknown_box        | "a box is neither the index nor the data"
  repeated_box       | "there are two boxes of one kind"
  no_index           | "there's no index box"
  no_data            | "there's no data box"
  index_cut_short    | "the index ends too soon"
  index_too_long     | "the index has bytes after its last track"
  unknown_kind       | "a track is of an unknown kind"
  no_tick_rate       | "a track has no ticks in a second"
  empty_run          | "a table has a run of no values"
  table_too_long     | "a table has 2^32 values or more"
  empty_sample       | "a sample has no bytes"
  empty_chunk        | "a chunk has no samples"
  tables_disagree    | "a track's tables disagree on how many samples or chunks it has"
  chunk_outside_data | "a chunk is outside the data box"
  chunks_overlap     | "two chunks overlap"
}
