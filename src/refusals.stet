// Reasons why gaugings that were read can't be rated.

pub table RatingError | message: Str {
  too_few             | "a rating needs gaugings at three or more different levels"
  not_rising          | "flow doesn't rise with the level in these gaugings"
  out_of_range        | "the equations are too extreme to write down, so check the level at which flow stops"
}

// Flow stops rising above about this level, and doesn't start again.
pub data StopsRising { level: F64 }

// Flow doesn't rise in a segment beside the given breakpoint at this level.
pub data NotRisingBeside { level: F64 }
