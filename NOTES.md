# Notes

## Open questions
None.

## Rules that must always hold
1. I never get heights from two datum realizations in one answer. The refusal tells me which benchmarks conflict.
2. My carried height is the published height plus the rate times the elapsed days, exact to the micrometre, with a half rounded away from zero.
3. Each height that I get is for the benchmark that I asked for, and none is left out.
4. An uncertainty is never smaller than the record implies.
5. A register record that I parse and write back is the same text.
6. No benchmark is fetched twice in one of my requests, however I type its id and whatever becomes of a connection.
7. My Pacer's requests, fills among them, stay within the register's rate, however many of my tasks are asking.
8. My request fails with `FetchError` only if an id is invalid or a fetch failed, and the error names that id as I typed it.
9. When a fetch of mine fails as `:busy`, the pause is longer than zero, and none of my tasks gets a turn until it's over.
10. After a fill, each id that I asked for needed no fetch, was just fetched, or is listed with its reason.
11. No record leaves my book or changes unless the fill's report says so.
12. A book that I write and read back is the same book, and text that's cut short is never read as a book.
13. A benchmark's height and uncertainty are the same whether I type its id in small letters or in capitals.
14. If my ids have no small letters, they're used and named exactly as I typed them.
15. A refusal that the demo or an example prints names every benchmark that it's about.
16. A fill that fetches no record removes one at most.
17. A request of mine that gets no turn uses none of the rate.

## Other rules
- The protocol and the rate are README.md's. So a benchmark's rate is in nanometres a day, and negative for sinking.
- The whole sum is rounded once, and not just the movement: 10 µm that sinks by 0.5 µm is 10 µm.
- An observation may be earlier than a benchmark's epoch. The height is carried back by the same formula, with negative days.
- The errors of the height and the rate are independent, and the uncertainty is rounded up.
- Only heights are refused for mixed realizations. `fetch_records` returns such records as they are, and a book holds them.
- A retry is a second fetch, so there's none within a request.
- The request rate is for each Pacer. A second `Pacer.new`, another process or a restart shares no count, and the package needs no file.
- Nothing is kept between requests, except in a book that I pass in, so a later one sees a revised record.
- An id that's repeated gets its height each time, and an empty request gets an empty answer.
- Except in a fill, every id is checked before anything is sent.
- In the ids that I give, a to z stand for their capitals, and nothing else is forgiven. Ids that differ only in that way are the same id, in all of these rules. So an id that I type in two ways is named once, as I first typed it, even if it's invalid.
- Benchmarks are fetched one at a time, in order. Except in a fill, the first that fails ends the request, even if those before it already mix realizations.
- A 429, or a 503 with Retry-After, fails the request as `:busy`, and holds up every task's next fetch for that time. That's a minute if a 429 gives none, and a day at most.
- A Retry-After that comes to no time, such as 0 or a date that has passed by this machine's clock, counts as not given. So its 429 pauses for a minute, and its 503 fails as `:status(503)` and starts no pause.
- A request waits as long as its turn takes, unless its task has a deadline. If the turn would come too late, it fails as `:no_turn`. That's at once if no turn could be free in time even with nobody ahead of it, and otherwise at the deadline. Each fetch joins the back of the line, and keeps its place until then.
- While 60 calls are still going, no other request gets a turn, however long the lent client holds them back.
- Redirects aren't followed, since each would be a request that took no turn. One fails the request as `:status`.
- A fill is one request. Where these rules fail a request for an id, a fill lists that id with the same reason.
- Only fetches count toward a fill's three failures in a row. An id that's invalid, repeated or needs no fetch doesn't break the run, and a fetch with any other outcome does. Each fill starts at none.
- A fill has fetched a record only if the register sent it in that fill, revised or not. An id that needed no fetch doesn't count, and a 404 for an id that the book lacks isn't a removal.
- A fetch day is by this machine's clock. It replaces the held one even if it's earlier, and a "fresh since" in the future has every id fetched, once.
- A fetch day in the future counts as fresh.
- A fill leaves alone the records that I didn't ask for, however old they are.
- Heights from a book treat an invalid id as one that the book lacks.
- Reading a book checks its form, and not its truth. A digit that was changed to another isn't noticed.
- The control book's example saves once, when its fill has ended, and of two runs at once the last to save wins. If a refresh fails, it logs the problems, gives the stale records' heights and exits with 0.
- A request that the lent client or its grant refuses to send has had its turn, and fails as `:no_answer`.
- The stand-in's `:cut_short` fails as `:not_a_line`, where a real connection that breaks off fails as `:no_answer`.
