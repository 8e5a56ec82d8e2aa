// Chooses the lines that trimming may never drop, which are called pinned: the opening, and the
// passages around errors. A line is judged by its size as it ends, so the choice doesn't depend on
// how the log was cut into pieces. Nothing is ever unpinned, so the earliest passages win.
import server/store
import ./policy { ContextLines, Policy }

pub type Pins {
  pub readonly bytes: Size = 0,  // The size of all the pinned lines.
  is_in_opening: Bool = true,
  lines_owed: ContextLines = 0,  // How many more lines belong to the last error's passage.
  lead_up: List<Size> = [],  // The sizes of the last few lines since a pinned one, oldest first.
}

pub Pins is store.Row

pub fn Pins.new() -> Pins { Pins {} }

// How many more bytes can be pinned without taking the ending's share.
fn Pins.room(self, policy: Policy) -> Int { policy.allowance - policy.ending_bytes - @bytes }

// For how many of its first bytes the next line may push out older ones. The rest of the ending's
// room is left to those, in case it turns out too long to keep.
pub fn Pins.line_space(self, policy: Policy) -> Int {
  // So a line that could be pinned is never dropped as too long.
  claim result >= @room(policy)

  policy.allowance - @bytes - policy.ending_bytes / 2
}

// Takes the log's next complete line. Returns how many bytes at the end of the log to pin.
//
// A passage has its error line, then the lines before it, nearest first, and then those after it.
// On each side it stops at the first line that doesn't fit. The lines before are still stored if
// they fit, since no line may make less space than can still be pinned.
pub fn Pins.add_line(edit self, policy: Policy, size: Size, is_error: Bool) -> Size {
  // Nothing is unpinned, and the ending's share is never taken.
  claim @bytes == old @bytes + result
  claim result == 0 or @bytes + policy.ending_bytes <= policy.allowance

  // The opening is pinned, and so is a line of a passage that fits beside what came earlier.
  spec is_opening = old @is_in_opening and old @bytes + size <= policy.opening_bytes
  spec is_in_passage = is_error or old @lines_owed > 0
  spec fits = old @bytes + size + policy.ending_bytes <= policy.allowance
  claim if is_opening or (is_in_passage and fits) { result >= size } else { result == 0 }
  claim is_error or result <= size

  room = @room(policy)
  @is_in_opening = @is_in_opening and @bytes + size <= policy.opening_bytes
  is_wanted = @is_in_opening or is_error or @lines_owed > 0
  if not is_wanted or size > room {
    @pass_over(policy, size)
    return 0
  }

  pinned = size + if is_error { last_lines_within(@lead_up, room - size) } else { 0 }
  @bytes += pinned
  @lines_owed = if is_error { policy.context_after } else { max(@lines_owed - 1, 0) }
  @lead_up.clear()
  pinned
}

fn Pins.pass_over(edit self, policy: Policy, size: Size) {
  @lines_owed = 0
  @lead_up.push(size)
  if @lead_up.size > policy.context_lines { _ = @lead_up.remove(0) }
}

// The total size of as many of the last lines as fit in `room`.
fn last_lines_within(sizes: [Size], room: Size) -> Size {
  claim result <= room
  claim any first in 0..sizes.size + 1 {
    result == sizes[first..].sum() and (first == 0 or sizes[first - 1..].sum() > room)
  }

  var total: Size = 0
  for size in reverse sizes {
    if size > room - total { break }
    total += size
  }

  total
}
