// Chooses the lines that trimming may never drop, which are called pinned. A line is judged by its
// size as it ends, so the choice doesn't depend on how the log was cut into pieces.
import server/store
import ./policy { Policy }

pub type Pins {
  pub readonly bytes: Size = 0,  // The size of all the pinned lines.
  is_in_opening: Bool = true,
}

pub Pins is store.Row

pub fn Pins.new() -> Pins { Pins {} }

// Takes the log's next complete line. Returns how many bytes at the end of the log to pin.
pub fn Pins.add_line(edit self, policy: Policy, size: Size) -> Size {
  @is_in_opening = @is_in_opening and @bytes + size <= policy.opening_bytes
  if not @is_in_opening { return 0 }

  @bytes += size
  size
}
