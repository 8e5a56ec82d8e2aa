# Notes

## What must always hold
1. A line that I can read has the number and the bytes that it had in my job's output, and every line that's missing is in a gap that says what was there.
2. A piece that I send again is never appended twice, and a piece that was acknowledged is never lost, even if the disk fills. Once there's room again, writes work without a restart.
3. A piece is refused if it contradicts retained bytes or is sent with a content coding, and so is any request with a parameter that its route doesn't take. Such a request changes nothing, and nor does any piece that's refused.
4. A log never keeps more than its allowance, and loses nothing until it outgrows it.
5. Trimming keeps the opening and the ending, drops the oldest of the other lines first and only for want of room, and never lets a later error push out an earlier one. Nothing that was dropped comes back. Only a line that's too long to keep goes out of turn, and it leaves the lines just before it that were still kept and that fit in half of `ending_bytes`.
6. How I send my output makes no difference to my log: it keeps the same lines however the output was cut into pieces, and reads the same with `create=true` or `finish=true` as with the separate calls.
7. A line that I said to ignore never starts a passage or counts as an error, however it was cut into pieces.
8. A search hides nothing: if I page through a finished log, every line of my job's output that meets my search comes back just once, as a match or inside a gap. No other line is called a match.
9. Nobody reads a log without a token, and nobody but its runner changes it.
10. A log's policy never changes, a finished log never grows or reopens, and a deleted one never returns.

## Other rules
These are the ones that neither SPEC.md nor README.md gives.

### Lines and errors
- Only `\n` ends a line. A `\r` is an ordinary byte, so a progress bar is one long line.
- Only a log's markers make a line an error, and there's no call to mark one afterward. A marker matches its exact bytes, anywhere in a line. With no markers, nothing is an error.
- An unfinished line is judged by its bytes so far, so an ignore marker that comes later makes it stop being an error, even after it's dropped. So `error_lines` can fall by one.
- An ignored line is an ordinary one, and may be kept in another line's passage.

### Writing
- Creating a log again gets 200 if the policy is the same, and otherwise 409 `other_policy`.
- Another runner's log gets 403 `not_yours`.
- Resent bytes that were trimmed can't be compared, so they count as a repeat, and change nothing.
- `create=true` on a new ID, with an offset above 0, gets 409 `ahead` with `size` 0, and the ID stays free.
- With `finish=true`, a piece that ends before the log does gets `wrong_size` even if the log is finished, unless it's a `contradiction`. A repeat that ends where the log does finishes it.
- A piece's `Content-Encoding` is read as a finish's is: an empty one, or a list of just `identity`, names no coding.
- The `idempotency-key` header is ignored, since offsets do its job.

### Reading
- Asking for a line that was dropped returns the whole of its gap, which may start at lines that the reader has already seen. A search from such a line judges the whole of its gap too. A gap that ends in an unfinished line is sent again as it grows.
- Asking for a line past the end returns no entries, and isn't an error.
- A line is always served whole, even if it's over the 1 MiB at which a reply stops.
- One token's name can have 1,000 followers waiting at once. More get 429.

### The order of refusals
- A path that never reaches a route is refused first: with `odd_path` or `no_route`, with `bad_http` if it doesn't decode to UTF-8, or with 414 if it's over 4,096 bytes.
- An unknown parameter is refused after the 401 and a reader's 403, and before the ID, the other parameters, the body's contents or the log are looked at. A bare `?` or a spare `&` names nothing, and `/healthz` ignores its query.
- A piece's offset and flags are checked before its `Content-Encoding`, and that before its log is looked up. A search's query is checked before its log is too.

### Stored logs
- There's no quota on a runner's logs, and nothing expires. A log stays until its runner deletes it, and nobody else can, even if that runner has retired.
- A delete that's cut short leaves the log unreadable, and has to be repeated to free all of its space.
- On a full disk, the store may still take a piece that makes its log drop more than it adds.
- A log that an earlier version stored keeps what it has, and follows today's rule for long lines from its next piece. If it was stored without `ignore_markers` and `context_after`, it has their defaults, in replies and for `other_policy`.
