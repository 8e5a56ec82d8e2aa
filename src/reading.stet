// Putting a log's lines back together from its pages.
import ./job_log { JobLog }
import ./page { LineNumber }
import ./state { Pages }

// `bytes` includes the line's newline, if it has one.
pub data Line { number: LineNumber, offset: Size, bytes: List<u8> }

// `next` is the line to ask for next. That's the last one again if it may still grow.
pub data Excerpt { lines: List<Line>, next: LineNumber }

// An excerpt stops after the line with which it reaches either limit.
pub data Limits { entries: Int, bytes: Int = 1 << 20 } where entries >= 1 and bytes >= 1

pub fn excerpt(log: JobLog, pages: Pages, id: Str, from: LineNumber, limits: Limits) -> Excerpt {
  var lines = List<Line>(), bytes = 0
  [(_, first_page)] = pages.all_by(it => it.last_line).under(id).from((id, from)).limit(1).keys()
    else return Excerpt { lines, next: from }

  for row in pages.all().under(id).from((id, first_page)) {
    for fragment in row.value().fragments {
      if fragment.line < from { continue }

      if edit lines.last() is some(line) and line.number == fragment.line {
        line.bytes.extend(fragment.bytes)
      } else if lines.size >= limits.entries or bytes >= limits.bytes {
        return Excerpt { lines, next: fragment.line }
      } else {
        lines.push(Line { number: fragment.line, offset: fragment.offset, bytes: fragment.bytes })
      }

      bytes += fragment.bytes.size
    }
  }

  Excerpt { lines, next: log.complete_lines() + 1 }
}
