# Reviews

None of the findings below is open. The three bugs are fixed, and so is the first question of each review, by the rules for a fill in README.md. The owner settled the other questions as the package behaves.

## 2027-01-07, of c889078
One small bug, in the order of turns. No wrong height was found, nor a panic or a benchmark that was fetched twice.

### Bug: a request with a deadline can lose its turn to later ones, and fail
**Input.** 241 tasks share a Pacer, and each calls `fetch_records` for one benchmark of its own. They start 10 ms apart, and the register answers at once. Tasks 181 and 182 call it inside `tasks.limit_waits(4m, …)`, and the rest have no deadline.

**The right answer.** Tasks 181 to 240 get their records after 210 seconds, and task 241 after 280. README.md says that a task gets its turn as soon as it's due, and that turns are in order except behind calls that last over 10 seconds. NOTES.md gives `:no_turn` for a turn that would come too late, and task 182's is due 30 seconds before its deadline.

**What it did.** Tasks 181 and 183 to 241 got their records after 210 seconds. Task 182 waited out its four minutes, and failed with "can't fetch benchmark B182: the register's rate allows no request before the deadline".

That was seen over real HTTP by the real clock, and in a test with the stand-in. With 60 tasks that have no deadline, then 150 that have four minutes and 60 more that have none, 29 failed in this way. It wasn't seen with waits of 140 seconds or less. The rate held throughout.

### For the owner to decide
Each of these was seen, and follows the rules as they're written. The worst is first.

1. **Should any 404 remove a record?** A server that answered every path with an HTML 404 page, as one at a wrong `REGISTER_URL` would, had README.md's example save its book of two stale records as an empty one. Only the log still had them. No run of 404s stops a fill, so one mistake can cost a job all of its stale records.
2. **Should a book show that a digit was changed?** With 5000000 changed to 5900000 in a saved book, the height came out 0.9 m too high, with no warning.
3. **Should a fetch day in the future count as fresh?** Records dated 2036-12-01, as a wrong clock would leave them, weren't fetched with "fresh since" 2027-01-01. The register had revised one, and its old height was given with nothing in the report.
4. **Should the example give heights after a refresh has failed?** With the register answering 503, it logged the problems, printed the stale records' heights and exited with 0. Two runs at once also lose records: the book is that of the last to save.
5. **Should a Retry-After date be judged by the register's clock?** With this machine two hours behind the answer's `Date` header, a pause of 30 seconds became one of 7,229, for every task.
6. **Is it all right that the rate can be passed in these two ways?** A register that stalled for 15 seconds, and then read the requests that had been given up on, saw 120 of one Pacer's in 55 seconds. And two runs of the demo with 40 ids each got a 429 in the second.
7. **Should the stand-in refuse an id in small letters?** After `fail_next("a", :status(503))`, a request for `a` succeeds. So a program's test can pass without ever meeting the failure that it chose.
8. **Is README.md's warning about `reuse: :never` enough?** Without it, 9 of 10 requests for 40 ids failed, against a register that closes each connection unannounced.

### What else was tried
- 200,000 records against exact arithmetic in Python, with the largest numbers, years 1 to 9999 and about 21,000 ties. Every height, uncertainty and written line agreed.
- Over 30 odd answers by real HTTP: chunked, ended by closing, cut short, stalled, compressed, doubled, with CR LF, another benchmark's record, unusual statuses and odd Retry-After values. None was taken for a wrong record.
- Odd ids (`-`, `../x`, `é`, the empty one and control characters), no ids, and deadlines that come before or during a fetch.
- Books that were doubled, nested, given CR LF or a byte order mark, or saved through a link, and ids such as `END`. A book of 1,000,000 records is read, written or carried in under a second each. One of 300,000 realizations is refused as quickly.
- 3,000 tasks at once over real HTTP. With the stand-in, 10,000 tasks at once and a fill of 20,000 ids in both spellings. All kept to the rate.

## 2027-01-07, second review, of dc2205f
It looked where the first didn't, and found two small bugs. No wrong height was found, nor a panic or a benchmark that was fetched twice.

### Bug 1: a large job's refusal is printed without the benchmark that conflicts
**Input.** Ask for the 120 benchmarks HV1000 to HV1119, which are in RVD2011, and then for OLD-88, which is in RVD1988. Use the demo, or README.md's first or third example with those ids. The third shows it at once, if job.book already has fresh records for them.

**The right answer.** A refusal that names OLD-88. SPEC.md says that "the refusal names the benchmarks that conflict", and so does rule 1 of NOTES.md.

**What it did.** Each of the three exited with 1, and printed a line that stops after 1,000 bytes. It names neither OLD-88 nor RVD1988, so the surveyor isn't told which benchmark to leave out. The demo's, with its middle left out here, was:

    "the benchmarks come from different datum realizations: RVD2011 has HV1000, HV1001, […] HV1114, HV1115, HV111..."

With ids of this length, the third example names OLD-88 beside 114 others, and not beside 115. Moving it up to second place didn't help. No heights were given, and a program that reads `ids_by_realization` isn't affected.

### Bug 2: requests that got no turn use up the rate, and a later one is refused
**Input.** Lend a client that has `reuse: :never` and a `max_rate` of 30 a minute, as one might to leave half of the rate to another process. The register answers at once. Each task calls `fetch_records` for one benchmark, and they share a Pacer.
1. At 0 s, 60 tasks ask, with no deadline. The client sends 30 at once, and 30 at 61 s.
2. At 65 s, 60 more ask, inside `tasks.limit_waits(15s, …)`. At 70 s, 30 get a turn, which the client turns down. The other 30 get none, and fail as `:no_turn` at 80 s. So far, that's right.
3. At 125 s, one task asks, inside `tasks.limit_waits(10s, …)`.

**The right answer.** It gets its record at once. By README.md's count, step 1's turns have all stopped counting by 122 s, which leaves just step 2's 30. README.md says that a task gets its turn as soon as it's due, and NOTES.md gives `:no_turn` only for a turn that would come too late.

**What it did.** It failed at once, with "the register's rate allows no request before the deadline", though the register had seen no request for over a minute. A request with no deadline then waited until 140 s. Without the 30 tasks that got no turn, both succeeded at 125 s.

That was seen over real HTTP by the real clock. With the stand-in, hold 60 calls back until 30 s, and have 60 tasks with 15-second deadlines ask at 65 s. At 100 s no turn counts any more, yet a request with a 30-second deadline fails in the same way. Both cases have calls that last over 10 seconds. The rate held throughout.

### For the owner to decide
Each of these was seen, and follows the rules as they're written. The worst is first.

1. **Should three broken benchmarks block the rest of a job for good?** The register answered 500 for the third, fourth and fifth of 40 ids, and was well otherwise. After five runs of README.md's example, the book still had 2 records, and the other 35 had never been asked for. README.md says to run it again, but each run stops at the same three.
2. **Should the example save as it goes?** It was interrupted 100 seconds into a fill of 200 ids. It had fetched 120, and left no book. A job of 1,000 ids takes about 19 minutes.
3. **Should the stand-in's `:cut_short` fail as a broken connection does?** It gives `:not_a_line`, and a fill of five such ids tries them all. Over real HTTP, an answer that's two bytes short of its Content-Length gives `:no_answer`, and that fill stops after three.
4. **Should the register be blamed for what happened on this side?** The examples' rule, `with_subpaths(ids.size)`, allows one try at each id. A second fill of those ids under it failed as `:no_answer`, with "the register didn't answer: not sent, because…". And after a fill's deadline came during its first fetch, the next id got "the register's rate allows no request before the deadline", with 59 turns free.

### What else was tried
- A 429 and a 503 whose page stalls, is reset, has bad chunks or outlasts the task's deadline, or that follows a 103. Each kept its Retry-After, and held up the next request. Headers that were cut short or over 256 KB lost it, and a 404 whose headers were cut short wasn't taken for `:unknown`.
- HTTPS, with a trusted and an untrusted certificate, and answers that were cut short. A `REGISTER_URL` with a path, a query or a final slash.
- 16 fills at once on four cores, over real HTTP by the real clock, of which four were canceled while they waited. They kept to the rate, and kept what they had fetched. With the stand-in, 200 waiting tasks that were canceled delayed nobody behind them.
- A refresh of 20,000 stale records that was stopped by a 429. The example logged every record that was revised, withdrawn or not tried.
- The stand-in with negative and endless pauses and odd statuses, and the demo with heights just below zero.
- `stet release` of a new program that adds the package, with README.md's grants, its test and its third example. It passed.
