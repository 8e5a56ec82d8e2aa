# Reviews

## 2027-01-06, of 2eb52c8
**No bug found.** These were tried on the built server:
- **Trimming, reading and searching:** 27,000 generated logs in 735,000 pieces, against a separate model. They had resends, contradictions, lines at the edges of the long-line rule and of pages, split markers, ignored lines and invalid UTF-8.
- **Odd requests:** extreme numbers, odd IDs, flags and search text, bodies that were cut short, chunked or encoded, and strangers, readers and other runners on every write.
- **Races and restarts:** two senders and a follower on each of four logs through 25 kills, 200 races to create one log, 1,005 followers at once, and a finish or a delete during a wait.
- **Stored data:** 6,000 logs begun on 04c2766 and continued on this build, a linked data folder, a second server on one folder, and each data file cut short.
- **Size:** a 1 GB log, lines of 32 MiB, 35 million blank lines, 32 markers of 64 bytes, and 30 readers of a 31 MiB line at once. The slowest piece took 2.8 s, the slowest search 0.8 s and the slowest delete 12 s.

A full disk wasn't tried.

### For the owner to decide
Each of these was seen. None breaks a stated rule, but each could hurt a user.
1. **Should a rerun under the same ID be told from a resend?** A job sends `start\n` with `create=true`, and dies. Its rerun sends `start\nrun 2\n` at offset 0 with both flags, gets 200, and finishes the first run's log. A rerun whose bytes differ gets 409, and deleting the log doesn't free the ID. So each attempt needs its own ID, which README.md doesn't say.
2. **Should part of an error line that's too long be kept?** With the default policy, send `start\n`, 4 MiB of `10%\r`, and `ERROR: no disk\nbye\n`. The log keeps 10 bytes, and the error's words are gone with the progress bar. Its gap counts one error.
3. **Should someone else be able to delete a retired runner's logs?** Once its name is out of `RUNNER_TOKENS`, another runner's delete gets 403. With no quota or expiry, they stay until that name is given a token again.
4. **Should a delete erase at once?** A deleted log's text was still in the data folder after the delete, as README.md warns.
5. **Should a follower get just the new part of an unfinished line?** Following a 100 KB progress bar that came in 1,000 pieces downloaded 50 MB.
6. **Should a runner be told when its resend couldn't be compared?** `WRONG` at an offset that was trimmed gets the same 200 as a true repeat. Nothing is changed.
7. **Should an unknown query parameter be refused,** as an unknown policy field is? A piece with `finsh=true` gets 200 and leaves the log `growing`, so its followers go on waiting.

The store has a limit too. If the server is killed and its journal is then cut short, as by a bad copy, it starts without the logs in the lost part, and only logs that it removed a torn end. After a clean stop, it refuses to start on such a file.
