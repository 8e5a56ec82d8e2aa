// How much of a log is kept, and how that's shared out. A runner chooses this when it creates the
// log, and it never changes.
import error
import json { Json }
import server/store
import ./markers { Markers }

pub const max_allowance = 32 << 20
const default_allowance = 4 << 20

pub type ByteCount = Int where 0 <= it <= max_allowance
pub type Allowance = Int where 1 <= it <= max_allowance
pub type ContextLines = Int where 0 <= it <= 200

// `opening_bytes` is the most that the opening takes, and `ending_bytes` is the least room that's
// left for the ending. A line is an error if it contains one of `error_markers` and none of
// `ignore_markers`. Its passage has up to `context_lines` before it, and `context_after` after it.
pub data Policy {
  allowance: Allowance,
  opening_bytes: ByteCount,
  ending_bytes: ByteCount,
  error_markers: Markers,
  ignore_markers: Markers,
  context_lines: ContextLines,
  context_after: ContextLines,
} where opening_bytes + ending_bytes <= allowance

pub Policy is Json

pub Policy is store.Row {
  version = 2
  fn upgrade(take old: PolicyV1) -> Policy {
    Policy {
      allowance: old.allowance,
      opening_bytes: old.opening_bytes,
      ending_bytes: old.ending_bytes,
      error_markers: old.error_markers,
      ignore_markers: [],
      context_lines: old.context_lines,
      context_after: old.context_lines,
    }
  }
}

// A policy as earlier versions stored it.
data PolicyV1 {
  allowance: Allowance,
  opening_bytes: ByteCount,
  ending_bytes: ByteCount,
  error_markers: Markers,
  context_lines: ContextLines,
} where opening_bytes + ending_bytes <= allowance

pub PolicyV1 is store.Row

// What a runner asks for.
pub data Wanted is Json {
  allowance: Allowance = default_allowance,
  opening_bytes: ByteCount? = none,
  ending_bytes: ByteCount? = none,
  error_markers: Markers = ["ERROR"],
  ignore_markers: Markers = [],
  context_lines: ContextLines = 5,
  context_after: ContextLines? = none,
}

pub fn Wanted.to_policy(self) -> Policy {
  opening_bytes = @opening_bytes else @allowance / 4
  ending_bytes = @ending_bytes else @allowance / 4
  if opening_bytes + ending_bytes > @allowance {
    fail error.bad_request("opening_bytes and ending_bytes add up to more than the allowance.")
  }

  Policy {
    allowance: @allowance,
    opening_bytes,
    ending_bytes,
    error_markers: @error_markers,
    ignore_markers: @ignore_markers,
    context_lines: @context_lines,
    context_after: @context_after else @context_lines,
  }
}
