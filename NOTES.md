# Notes

## Open questions about the spec
- **How is an error marked?** The spec doesn't say. Here a line is an error if it contains one of the log's markers, which its runner chooses. There's no call to mark a line afterward, since by then the line may be gone.
- **Is a passage all or nothing?** Here it isn't. A passage that runs out of room is cut short, because otherwise one huge line next to the first error would cost the reader that error.
- **What about a line that's too long to keep?** A surviving line keeps its bytes, so it's never shortened, and goes whole. The ending is the log's last lines with none skipped, so a line that's too long for the ending also pushes out the ordinary lines before it.
- **What about a resent piece whose bytes were trimmed?** They can't be compared, so that part of it is taken as a repeat, and changes nothing.
- **Who may read and write?** The spec doesn't say, and logs often hold secrets. Here every call needs a token from the operator. Any token reads every log, and only the runner that created a log changes it. Runners are trusted, so there's no quota on the number of logs.

## What must always hold
1. A line that I can read has the number and the bytes that it had in my job's output.
2. A piece that I send again is never appended twice, and a piece that was acknowledged is never lost.
3. A piece that contradicts retained bytes is refused, and changes nothing.
4. A log never keeps more than its allowance, and loses nothing until it outgrows it.
5. Trimming keeps the opening and the ending, and a later error never pushes out an earlier one.
6. Every line that's missing is in a gap that says what was there.
7. Nobody reads a log without a token, and nobody but its runner changes it.
