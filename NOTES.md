# Notes

## Open questions about the spec
- Is it enough that a runner can get any bytes in by halving a piece? No amount of memory takes every valid piece whole: the costliest rewrites 33 million lines, which took over 8 GiB and 30 s, and the store gives up on so long a change if another runner is waiting. Taking it would need another way to store passages. For now, a piece that rewrites over 4 million lines may get `over_memory`.
- Is it enough that finishes stop before deletes do, once another program has taken the store's reserve (below)? The store keeps the last of its room for changes that remove bytes, and has no setting for that.

## What must always hold
1. A line that I can read has the number and the bytes that it had in my job's output.
2. A piece that I send again is never appended twice, and a piece that was acknowledged is never lost.
3. A piece that contradicts retained bytes, or is sent with a content coding, is refused. A piece that's refused changes nothing.
4. A log never keeps more than its allowance, and loses nothing until it outgrows it.
5. Trimming keeps the opening and the ending, drops the oldest of the other lines first and only for want of room, and never lets a later error push out an earlier one. Only a line that's too long to keep goes out of turn, and nothing that was dropped comes back.
6. A line that's too long to keep never costs me the lines just before it: those that were still kept, and that fit in half of `ending_bytes`, are there after it's dropped.
7. What a log keeps doesn't depend on how my output was cut into pieces.
8. Every line that's missing is in a gap that says what was there.
9. Nobody reads a log without a token, and nobody but its runner changes it.
10. A log's policy never changes, a finished log never grows or reopens, and a deleted one never returns.
11. A search hides nothing: if I page through a finished log, every line of my job's output that meets my search comes back just once, as a match or inside a gap. No other line is called a match.
12. A line that I said to ignore never starts a passage or counts as an error, however it was cut into pieces.
13. A log that uses neither `ignore_markers` nor `context_after` keeps just what it did before there were such fields.
14. A log that I send with `create=true` or `finish=true` reads just as it would if I'd sent it with the separate calls.
15. A full disk never costs me an acknowledged byte of a log that I didn't delete, and once there's room again, writes work without a restart.
16. A request with a parameter that its route doesn't take is refused, and changes nothing.

## Other rules
- Only `\n` ends a line. A `\r` is an ordinary byte, so a progress bar is one long line.
- A log that an earlier version stored keeps what it has, and follows today's rule for long lines from its next piece.
- Only a log's markers make a line an error, and there's no call to mark one afterward. A marker matches its exact bytes, anywhere in a line. With no markers, nothing is an error.
- An unfinished line is judged by its bytes so far, so an ignore marker that comes later makes it stop being an error, even after it's dropped. So `error_lines` can fall by one.
- An ignored line is an ordinary one, and may be kept in another line's passage.
- A log that was stored without `ignore_markers` and `context_after` has their defaults, in replies and for `other_policy`.
- A passage isn't all or nothing. One that runs out of room is cut short.
- Resent bytes that were trimmed can't be compared, so they count as a repeat, and change nothing.
- A follower gets the whole of an unfinished line each time that it grows.
- Creating a log again gets 200 if the policy is the same, and otherwise 409 `other_policy`.
- Another runner's log gets 403 `not_yours`.
- `create=true` makes a log only under an ID that was never used. A deleted log's ID gets 410 (rule 10).
- A piece that's refused neither creates nor finishes its log (rule 3). So `create=true` on a new ID, with an offset above 0, gets 409 `ahead` with `size` 0, and the ID stays free.
- With `finish=true`, a piece that ends before the log does gets 409 `wrong_size`, even if the log is finished, unless it's a `contradiction`. A repeat that ends where the log does finishes it.
- An unknown parameter is refused after the 401 and a reader's 403, and before the other parameters, the body's contents or the log are looked at. A bare `?` or a spare `&` names nothing, and `/healthz` ignores its query.
- A bad ID is refused after the 401, a reader's 403 and an unknown parameter. A path that never reaches a route is refused first: with `odd_path` or `no_route`, with `bad_http` if it doesn't decode to UTF-8, or with 414 if it's over 4,096 bytes.
- A piece's flags are checked with its offset, so a bad one gets 400 even for an unknown log or an encoded piece.
- A piece's `Content-Encoding` is read as a finish's is: an empty one, or a list of just `identity`, names no coding. The 415 comes before the log is looked up.
- Asking for a line that was dropped returns the whole of its gap, which may start at lines that the reader has already seen. A gap that ends in an unfinished line is sent again as it grows.
- Asking for a line past the end returns no entries, and isn't an error.
- A search from a line that was dropped judges the whole of its gap, including the lines before `from`.
- A search's query is checked before its log is looked up, so a bad one gets 400 even for an unknown log.
- A line is always served whole, even if it's over the 1 MiB at which a reply stops.
- The allowance counts a log's own bytes, and not what's stored about each line.
- There's no quota on a runner's logs, and nothing expires. A log stays until its runner deletes it, and nobody else can, even if that runner has retired.
- A delete that's cut short leaves the log unreadable, and has to be repeated to free all of its space.
- When the disk is full, logs can still be read, finished and deleted, and a piece that adds no bytes to an existing log gets its usual answer. Creating or lengthening a log gets 507 until deletes have freed enough, though the store may take a piece that makes its log drop more than it adds.
- If another program takes the reserve that the store lets go of on a full disk, deletes free nothing. They get 507 too once they've used 1 MB of the journal's own reserve: after 1,100 to 1,250 logs of 100 KB with short IDs, or under 80 if that program is still writing. Finishes get 507 from two thirds of the way there. Only freeing other space on the disk ends that, and 1 GiB is enough. README.md has the sums.
- The `idempotency-key` header is ignored, since offsets do its job.
- One token's name can have 1,000 followers waiting at once. More get 429.
