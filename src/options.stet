// The command line. The comments on Options and its fields are the text of --help.
import cli
import ./clock_time { Time }
import ./excerpt { Excerpt }
import ./index { Kind }

// Moves a recording's index to the front, and interleaves its tracks by time. With any option, it
// writes an excerpt, which can't replace INPUT.
pub data Options {
  from: Time?,             // start at this time, in seconds: 90, 1:30.25 or 0:01:30.125
  to: Time?,               // end at this time
  without: List<Kind>,     // leave out every sample of this kind
  input: cli.File,         // the recording to read
  output: cli.FileOrDash,  // where to write it, which may be INPUT, or - for standard output
}
  where to is none or (from?.seconds else 0) < (to?.seconds else 0),
    "--to has to be later than --from"

Options is cli.Cli {
  from as "--from TIME",
  to as "--to TIME",
  without as "--without KIND",
  input as "INPUT",
  output as "OUTPUT"
}

pub fn Options.excerpt(self) -> Excerpt? {
  if @from is none and @to is none and @without.is_empty() { return none }
  Excerpt { from: @from?.seconds else 0, to: @to?.seconds, without: @without }
}
