# Reviews

## 2027-01-07, of 3cce8a7
**One bug found.** No acknowledged byte was lost, and no wrong line was served.

### Bug: once another program has filled the disk, deletes free nothing, and then are refused
**Input,** on the simulated server, with the helpers in src/main.tests:
1. Send 1,500 logs of about 100 KB, each with `create=true&finish=true`, and wait a minute.
2. Set the disk's `free_bytes` to 0. Then, 15 times, send a piece of 500,000 bytes to a new log, wait a second, and set it to 0 again. This stands for another program that goes on writing to a full disk for 15 s. It then stops, and leaves its files.
3. Wait 10 s, and delete the logs one by one. Ten minutes later, delete the last log and `PUT` a new one.

**The right answer** is 204 for each delete, and 201 for the `PUT`. NOTES.md says, "When the disk is full, logs can still be read and deleted. Other writes get 507 until deletes have freed enough." It makes no exception. That's also what happens if `free_bytes` is set to 0 just once.

**What it did.** The first 1,107 deletes got 204, and the next got 507. Ten minutes later, the delete and the `PUT` both got 507. With 600 logs, all were deleted, and the `PUT` still got 507. So the runner gives up its logs, and gets no room for them.

The built server did the same, on a disk of 600 MiB that was imitated by failing its system calls. It did so even if no piece was sent while the disk filled. Of 2,000 logs of 100 KB, 1,000 were deleted, and then deletes and pieces got 507 `full`, even after a restart. The remaining logs could be read, and it recovered once the other program's file was removed.

### What else was tried
These were on the built server, and went where the last review didn't:
- **A disk that the server filled itself,** imitated in the same way, with long logs or with 250,000 short ones. Reads, restarts and deletes worked, and writes came back.
- **Damage and faults:** a flipped bit, a zeroed block or a missing file, for each kind of data file, and failing writes and syncs while four runners sent. Damage that reached a log gave 500, or kept the server from starting.
- **Logs of real sizes:** 7,500 generated ones, 11 GiB in all, with allowances of up to 4 MiB. They were read and searched against a separate model, before and after a kill.
- **Long jobs:** 100,000 pieces of one line, small pieces after 2 GiB had been trimmed, and 900 followers who waited the whole 300 s beside a busy log. Followers also hung up, and waited through a shutdown.
- **Load and memory:** 100 runners at once, memory limits down to 256 MB, and pieces that pin or drop 30 MiB while storing a million lines.
- **Clients and operators:** content types, repeated headers and parameters, HTTP/1.0, odd JSON, changed tokens, and going back to 04c2766, which refuses the data and leaves it sound.

### For the owner to decide
Each of these was seen, and none breaks a stated rule. The last review's questions are still open.
1. **Should runaway jobs be able to slow every other runner?** While eight jobs sent the output of `yes` in pieces of 1 MiB, another log's pieces of two bytes took about 3 s each, in place of 2 ms. Reads weren't slowed.
2. **Should README.md say how much memory the server needs?** With `STET_MEMORY=256M`, a piece of 1 MiB of blank lines got 507 `over_memory`, and so did the fifth piece of `yes`. With 512M, both were taken.
3. **Should a finish be let through when the disk is full?** It gets 507, as NOTES.md says, so the log stays `growing` for its followers. A resend of a piece that's already stored gets 507 too.

## 2027-01-06, of 2eb52c8
**No bug found.** These were tried on the built server:
- **Trimming, reading and searching:** 27,000 generated logs in 735,000 pieces, against a separate model. They had resends, contradictions, lines at the edges of the long-line rule and of pages, split markers, ignored lines and invalid UTF-8.
- **Odd requests:** extreme numbers, odd IDs, flags and search text, bodies that were cut short, chunked or encoded, and strangers, readers and other runners on every write.
- **Races and restarts:** two senders and a follower on each of four logs through 25 kills, 200 races to create one log, 1,005 followers at once, and a finish or a delete during a wait.
- **Stored data:** 6,000 logs begun on 04c2766 and continued on this build, a linked data folder, a second server on one folder, and each data file cut short.
- **Size:** a 1 GB log, lines of 32 MiB, 35 million blank lines, 32 markers of 64 bytes, and 30 readers of a 31 MiB line at once. The slowest piece took 2.8 s, the slowest search 0.8 s and the slowest delete 12 s.

A full disk wasn't tried.

### For the owner to decide
Each of these was seen. None breaks a stated rule, but each could hurt a user.
1. **Should a rerun under the same ID be told from a resend?** A job sends `start\n` with `create=true`, and dies. Its rerun sends `start\nrun 2\n` at offset 0 with both flags, gets 200, and finishes the first run's log. A rerun whose bytes differ gets 409, and deleting the log doesn't free the ID. So each attempt needs its own ID, which README.md doesn't say.
2. **Should part of an error line that's too long be kept?** With the default policy, send `start\n`, 4 MiB of `10%\r`, and `ERROR: no disk\nbye\n`. The log keeps 10 bytes, and the error's words are gone with the progress bar. Its gap counts one error.
3. **Should someone else be able to delete a retired runner's logs?** Once its name is out of `RUNNER_TOKENS`, another runner's delete gets 403. With no quota or expiry, they stay until that name is given a token again.
4. **Should a delete erase at once?** A deleted log's text was still in the data folder after the delete, as README.md warns.
5. **Should a follower get just the new part of an unfinished line?** Following a 100 KB progress bar that came in 1,000 pieces downloaded 50 MB.
6. **Should a runner be told when its resend couldn't be compared?** `WRONG` at an offset that was trimmed gets the same 200 as a true repeat. Nothing is changed.
7. **Should an unknown query parameter be refused,** as an unknown policy field is? A piece with `finsh=true` gets 200 and leaves the log `growing`, so its followers go on waiting.

The store has a limit too. If the server is killed and its journal is then cut short, as by a bad copy, it starts without the logs in the lost part, and only logs that it removed a torn end. After a clean stop, it refuses to start on such a file.
