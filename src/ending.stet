// Chooses which lines of the ending to drop, by their sizes alone. It goes through a piece's lines
// in the order that they came, so the choice doesn't depend on how the log was cut into pieces.

// A line that isn't pinned, and how many of its bytes are stored.
pub data StoredLine { number: Int, size: Size }

// A line that's longer than the `space` that it may make by pushing out older lines.
pub data LongLine { number: Int, offset: Size, size: Size, space: Size } where size > space

pub type Drops {
  pub readonly fits_until: Int,  // The offset as far as which the log then fits in its allowance.
  pub readonly oldest_through: Int = 0,  // The lines up to this one have been pushed out.
  pub readonly too_long: Set<Int> = Set(),  // These go out of turn.
  pub readonly too_long_from: Int? = none,  // The offset of the first of those.
  pushed_out: Size = 0,  // How many of the oldest lines have had their turn.
}

pub fn Drops.new(fits_until: Int) -> Drops { Drops { fits_until } }

// Whether `line` is dropped, unless it's pinned.
pub fn Drops.has(self, line: Int) -> Bool { line <= @oldest_through or @too_long.has(line) }

// Drops a line out of turn. It has `size` stored bytes, which start at `offset`.
pub fn Drops.add_too_long(edit self, line: Int, offset: Size, size: Size) {
  @too_long.add(line)
  @too_long_from = @too_long_from else offset
  @fits_until += size
}

// Drops enough for the log to fit as far as the offset `end`. `oldest` has the first lines of the
// ending, and at least as many bytes as have to go.
pub fn Drops.fit(edit self, oldest: [StoredLine], long_lines: [LongLine], end: Int) {
  claim @fits_until >= end

  // Only a long line goes out of turn.
  claim every line in @too_long {
    (old @too_long).has(line) or any long in long_lines { long.number == line }
  }

  for line in long_lines { @add_long_line(oldest, line) }
  @make_space(oldest, end)
}

fn Drops.add_long_line(edit self, oldest: [StoredLine], line: LongLine) {
  // It pushes out just what it has to for its space, and then stays just if all of it fits.
  claim (old self).needs_to_push_out(oldest, @pushed_out, line.offset + line.space)
  claim every number: Int {
    @too_long.has(number)
      == ((old @too_long).has(number)
        or (number == line.number
          and (old self).fits_without(oldest, @pushed_out) < line.offset + line.size))
  }

  @make_space(oldest, line.offset + line.space)
  if @fits_until < line.offset + line.size { @add_too_long(line.number, line.offset, line.size) }
}

// Pushes out the oldest lines, until the log fits as far as the offset `end`.
fn Drops.make_space(edit self, oldest: [StoredLine], end: Int) {
  claim (old self).needs_to_push_out(oldest, @pushed_out, end)
  claim @fits_until == (old self).fits_without(oldest, @pushed_out)
  claim @oldest_through
    == if @pushed_out == old @pushed_out {
      old @oldest_through
    } else {
      oldest[@pushed_out - 1].number
    }

  while @fits_until < end {
    line = oldest.get(@pushed_out) else panic("the pinned lines leave room for any line's space")
    if not @too_long.has(line.number) { @fits_until += line.size }
    @oldest_through = line.number
    @pushed_out += 1
  }
}

// Whether the log fits as far as `end` once the first `count` lines have had their turn, and no
// sooner.
spec fn Drops.needs_to_push_out(self, oldest: [StoredLine], count: Int, end: Int) -> Bool {
  count >= @pushed_out
    and @fits_without(oldest, count) >= end
    and (count == @pushed_out or @fits_without(oldest, count - 1) < end)
}

// How far the log fits once the first `count` lines have had their turn.
spec fn Drops.fits_without(self, oldest: [StoredLine], count: Int) -> Int {
  if not (@pushed_out < count <= oldest.size) { return @fits_until }
  line = oldest[count - 1]
  @fits_without(oldest, count - 1) + if @too_long.has(line.number) { 0 } else { line.size }
}
