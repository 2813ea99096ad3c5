# Reviews

## 2027-01-07, of c889078
One small bug, in the order of turns. No wrong height was found, nor a panic or a benchmark that was fetched twice.

### Bug: a request with a deadline can lose its turn to later ones, and fail
**Input.** 241 tasks share a Pacer, and each calls `fetch_records` for one benchmark of its own. They start 10 ms apart, and the register answers at once. Tasks 181 and 182 call it inside `tasks.limit_waits(4m, …)`, and the rest have no deadline.

**The right answer.** Tasks 181 to 240 get their records after 210 seconds, and task 241 after 280. README.md says that a task gets its turn as soon as it's due, and that turns are in order except behind calls that last over 10 seconds. NOTES.md gives `:no_turn` for a turn that would come too late, and task 182's is due 30 seconds before its deadline.

**What it did.** Tasks 181 and 183 to 241 got their records after 210 seconds. Task 182 waited out its four minutes, and failed with "can't fetch benchmark B182: the register's rate allows no request before the deadline".

That was seen over real HTTP by the real clock, and in a test with the stand-in. With 60 tasks that have no deadline, then 150 that have four minutes and 60 more that have none, 29 failed in this way. It wasn't seen with waits of 140 seconds or less. The rate held throughout.

### For the owner to decide
Each of these was seen, and follows the rules as they're written. The worst is first.

1. **Should any 404 remove a record?** A server that answered every path with an HTML 404 page, as one at a wrong `REGISTER_URL` would, had README.md's example save its book of two stale records as an empty one. Only the log still had them. No run of 404s stops a fill, so one mistake can cost a job all of its stale records.
2. **Should a book show that a digit was changed?** With 5000000 changed to 5900000 in a saved book, the height came out 0.9 m too high, with no warning.
3. **Should a fetch day in the future count as fresh?** Records dated 2036-12-01, as a wrong clock would leave them, weren't fetched with "fresh since" 2027-01-01. The register had revised one, and its old height was given with nothing in the report.
4. **Should the example give heights after a refresh has failed?** With the register answering 503, it logged the problems, printed the stale records' heights and exited with 0. Two runs at once also lose records: the book is that of the last to save.
5. **Should a Retry-After date be judged by the register's clock?** With this machine two hours behind the answer's `Date` header, a pause of 30 seconds became one of 7,229, for every task.
6. **Is it all right that the rate can be passed in these two ways?** A register that stalled for 15 seconds, and then read the requests that had been given up on, saw 120 of one Pacer's in 55 seconds. And two runs of the demo with 40 ids each got a 429 in the second.
7. **Should the stand-in refuse an id in small letters?** After `fail_next("a", :status(503))`, a request for `a` succeeds. So a program's test can pass without ever meeting the failure that it chose.
8. **Is README.md's warning about `reuse: :never` enough?** Without it, 9 of 10 requests for 40 ids failed, against a register that closes each connection unannounced.

### What else was tried
- 200,000 records against exact arithmetic in Python, with the largest numbers, years 1 to 9999 and about 21,000 ties. Every height, uncertainty and written line agreed.
- Over 30 odd answers by real HTTP: chunked, ended by closing, cut short, stalled, compressed, doubled, with CR LF, another benchmark's record, unusual statuses and odd Retry-After values. None was taken for a wrong record.
- Odd ids (`-`, `../x`, `é`, the empty one and control characters), no ids, and deadlines that come before or during a fetch.
- Books that were doubled, nested, given CR LF or a byte order mark, or saved through a link, and ids such as `END`. A book of 1,000,000 records is read, written or carried in under a second each. One of 300,000 realizations is refused as quickly.
- 3,000 tasks at once over real HTTP. With the stand-in, 10,000 tasks at once and a fill of 20,000 ids in both spellings. All kept to the rate.
