# Notes

## Open questions
None.

## Rules that must always hold
1. I never get heights from two datum realizations in one answer. That refusal, like any other, names every benchmark that it's about, and the demo and the examples print all of it.
2. My carried height is the published height plus the rate times the elapsed days, exact to the micrometre. The whole sum is rounded once, with a half away from zero, so 10 µm that sinks by 0.5 µm is 10 µm.
3. An uncertainty is never smaller than the record implies.
4. Each height that I get is for the benchmark that I asked for, and none is left out. It and its uncertainty are the same whether I type the id in small letters or in capitals.
5. A register record that I parse and write back is the same text.
6. No benchmark is fetched twice in one of my requests or fills, however I type its id and whatever becomes of a connection.
7. My Pacer's requests, fills among them, stay within the register's rate, however many of my tasks are asking. One that gets no turn uses none of the rate.
8. My request fails with `FetchError` only if an id is invalid or a fetch failed, and the error names that id as I typed it.
9. When a fetch of mine fails as `:busy`, the pause is longer than zero, and none of my tasks gets a turn until it's over.
10. After a fill, each id that I asked for needed no fetch, was just fetched, or is listed with its reason.
11. No record leaves my book or changes unless the fill's report says so, and a fill that fetches no record removes one at most.
12. A book that I write and read back is the same book, and text that's cut short is never read as a book.

## Other rules
Requests
- An observation may be earlier than a benchmark's epoch. The height is carried back by the same formula, with negative days.
- An empty request gets an empty answer.
- Nothing is kept between requests, except in a book that I pass in, so a later one sees a revised record.
- Benchmarks are fetched one at a time, in order. Except in a fill, the first that fails ends the request, even if those before it already mix realizations.
- A redirect fails its fetch as `:status`.
- A fetch that the lent client or its grant refuses to send has had its turn, and fails as `:no_answer`.
- The stand-in's `:cut_short` fails as `:not_a_line`, where a real connection that breaks off fails as `:no_answer`.

Waiting
- A 429 or a 503 with Retry-After fails as `:busy`, and pauses for that time, up to a day. One that comes to no time, such as 0 or a date that has passed by this machine's clock, counts as not given. Without one, a 429 pauses for a minute, and a 503 fails as `:status(503)` and starts no pause.
- Each fetch joins the back of the line, and keeps its place for as long as its turn takes, unless its task has a deadline. If the turn would come too late, it fails as `:no_turn`. That's at once if no turn could be free in time even with nobody ahead of it, and otherwise at the deadline.

Control books
- A book may hold records from several realizations.
- A fill leaves alone the records that I didn't ask for, however old they are.
- Only fetches count toward a fill's three failures in a row. An id that's invalid, repeated or needs no fetch doesn't break the run, and a fetch with any other outcome does. Each fill starts at none.
- A fill has fetched a record only if the register sent it in that fill, revised or not. An id that needed no fetch doesn't count, and a 404 for an id that the book lacks isn't a removal.
- A fetch day is by this machine's clock, and replaces the held one even if it's earlier. One in the future counts as fresh, and a "fresh since" in the future has every id fetched, once.
- Heights from a book treat an invalid id as one that the book lacks. There and in a fill, an invalid id that I type in both small letters and capitals is named once, like any other.
- Reading a book checks its form, and not its truth. A digit that was changed to another isn't noticed.
- The control book's example saves once, when its fill has ended, and of two runs at once the last to save wins. If a refresh fails, it logs the problems, gives the stale records' heights and exits with 0.
