// The reasons that a recording is refused.

pub table Damage  | message: LogLine {
  index_cut_short | "the index ends too soon"
  index_too_long  | "the index has bytes after its last track"
  unknown_kind    | "a track is of an unknown kind"
  no_tick_rate    | "a track has no ticks in a second"
  empty_run       | "a table has a run of no values"
  table_too_long  | "a table has 2^32 values or more"
  empty_sample    | "a sample has no bytes"
  empty_chunk     | "a chunk has no samples"
  tables_disagree | "a track's tables disagree on how many samples or chunks it has"
}
