// Choosing which lines of the ending to drop, by their sizes alone. It goes through a piece's lines
// in the order that they came, so the choice doesn't depend on how the log was cut into pieces.
import ./job_log { Growth, JobLog }
import ./page { Fragment, LineNumber }
import ./state { Pages }

// A line that isn't pinned, and how many of its bytes are stored.
data StoredLine { number: Int, size: Size }

// A line that's longer than the `space` that it may make by pushing out older lines.
pub data LongLine { number: Int, offset: Size, size: Size, space: Size } where size > space

// The lines that are chosen to go.
pub type Drops {
  pub readonly fits_until: Int,  // The offset as far as which the log then fits in its allowance.
  pub readonly oldest_through: Int = 0,  // The lines up to this one have been pushed out.
  pub readonly too_long: Set<Int> = Set(),  // These go out of turn.
  pub readonly too_long_from: Int? = none,  // The offset of the first of those.
  pushed_out: Size = 0,  // How many of the oldest lines have had their turn.
}

fn Drops.new(fits_until: Int) -> Drops { Drops { fits_until } }

// Whether `line` is dropped, unless it's pinned.
pub fn Drops.has(self, line: Int) -> Bool { line <= @oldest_through or @too_long.has(line) }

// Chooses the lines to drop, once the log has counted its growth and the pages have it.
pub fn choose_drops(log: JobLog, pages: Pages, id: Str, growth: Growth) -> Drops {
  // It drops enough, and begins on no line while the log is within its allowance.
  claim result.fits_until >= log.size
  claim if log.kept_bytes <= log.policy.allowance {
    every line: LineNumber {
      if result.has(line) { log.dropped_last(line) }
    }
  }

  var drops = rest_of_dropped_line(log, growth.fragments)
  if drops.fits_until < log.size {
    oldest = oldest_lines(pages, id, drops, log.size - drops.fits_until)
    drops.fit(oldest, growth.long_lines, log.size)
  }

  drops
}

// What has to go of the log's new fragments, whatever room there is: once part of a line is
// dropped, so is the rest.
fn rest_of_dropped_line(log: JobLog, fragments: [Fragment]) -> Drops {
  claim result.fits_until >= log.size + log.policy.allowance - log.kept_bytes
  claim every line: LineNumber {
    if result.has(line) { log.dropped_last(line) }
  }

  var drops = Drops(fits_until: log.size - (log.kept_bytes - log.policy.allowance))
  for fragment in fragments {
    if log.last_dropped_line != fragment.line { break }
    drops.add_too_long(fragment.line, fragment.offset, fragment.bytes.size)
  }

  drops
}

// The first lines that are neither pinned nor dropped yet, as many as it takes to have `bytes`.
fn oldest_lines(pages: Pages, id: Str, drops: Drops, bytes: Int) -> List<StoredLine> {
  var lines = List<StoredLine>(), total = 0
  for row in pages.all_with_key(it => it.trimmable, id) {
    for fragment in row.value().fragments {
      if fragment.is_pinned or drops.has(fragment.line) { continue }
      if edit lines.last() is some(last) and last.number == fragment.line {
        last.size += fragment.bytes.size
      } else {
        if total >= bytes { return lines }
        lines.push(StoredLine { number: fragment.line, size: fragment.bytes.size })
      }

      total += fragment.bytes.size
    }
  }

  lines
}

// Drops a line out of turn. It has `size` stored bytes, which start at `offset`.
fn Drops.add_too_long(edit self, line: Int, offset: Size, size: Size) {
  @too_long.add(line)
  @too_long_from = @too_long_from else offset
  @fits_until += size
}

// Drops enough for the log to fit as far as the offset `end`. `oldest` has the first lines of the
// ending, and at least as many bytes as have to go.
fn Drops.fit(edit self, oldest: [StoredLine], long_lines: [LongLine], end: Int) {
  claim @fits_until >= end

  // Only a long line goes out of turn.
  claim every line in @too_long {
    (old @too_long).has(line) or any long in long_lines { long.number == line }
  }

  for line in long_lines { @add_long_line(oldest, line) }
  @make_space(oldest, end)
}

fn Drops.add_long_line(edit self, oldest: [StoredLine], line: LongLine) {
  // It pushes out just what it has to for its space, and then stays just if all of it fits.
  claim (old self).needs_to_push_out(oldest, @pushed_out, line.offset + line.space)
  claim every number: Int {
    @too_long.has(number)
      == ((old @too_long).has(number)
        or (number == line.number
          and (old self).fits_without(oldest, @pushed_out) < line.offset + line.size))
  }

  @make_space(oldest, line.offset + line.space)
  if @fits_until < line.offset + line.size { @add_too_long(line.number, line.offset, line.size) }
}

// Pushes out the oldest lines, until the log fits as far as the offset `end`.
fn Drops.make_space(edit self, oldest: [StoredLine], end: Int) {
  claim (old self).needs_to_push_out(oldest, @pushed_out, end)
  claim @fits_until == (old self).fits_without(oldest, @pushed_out)
  claim @oldest_through
    == if @pushed_out == old @pushed_out {
      old @oldest_through
    } else {
      oldest[@pushed_out - 1].number
    }

  while @fits_until < end {
    line = oldest.get(@pushed_out) else panic("the pinned lines leave room for any line's space")
    if not @too_long.has(line.number) { @fits_until += line.size }
    @oldest_through = line.number
    @pushed_out += 1
  }
}

// Whether the log fits as far as `end` once the first `count` lines have had their turn, and no
// sooner.
spec fn Drops.needs_to_push_out(self, oldest: [StoredLine], count: Int, end: Int) -> Bool {
  count >= @pushed_out
    and @fits_without(oldest, count) >= end
    and (count == @pushed_out or @fits_without(oldest, count - 1) < end)
}

// How far the log fits once the first `count` lines have had their turn.
spec fn Drops.fits_without(self, oldest: [StoredLine], count: Int) -> Int {
  if not (@pushed_out < count <= oldest.size) { return @fits_until }
  line = oldest[count - 1]
  @fits_without(oldest, count - 1) + if @too_long.has(line.number) { 0 } else { line.size }
}
