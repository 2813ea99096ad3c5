# Notes

## Open questions
1. **What unit and sign does a rate have?** SPEC.md adds "the rate times the elapsed days" and then rounds, so a rate is per day and finer than a micrometre. It's taken to be whole nanometres a day, and negative where the ground sinks.
2. **What is rounded?** The whole sum is, once. Rounding just the movement would differ on a tie: 10 µm that sinks by 0.5 µm is 10 µm here, and would be 9 µm.
3. **May an observation be earlier than a benchmark's epoch?** SPEC.md only speaks of carrying forward. Old observations do get adjusted again, so the height is carried back by the same formula, with negative days.
4. **How is the uncertainty carried?** SPEC.md doesn't say. The errors of the height and the rate are taken to be independent, and the result is rounded up.
5. **Does a retry count as fetching twice?** It's taken to, so the package never retries, and one failed fetch fails the request. That includes one sent on a kept connection just as the register closes it, which HTTP clients usually send again.
6. **What are the register's protocol and rate?** The register is invented, so they are too. README.md gives them.
7. **Is the rate for each program, or for each surveyor?** Each Pacer counts alone, so a second `Pacer.new`, a second process or a restart can go over it, and is then told `:busy`. Sharing a count would need a file that every importer grants.
8. **Should `fetch_records` refuse mixed realizations?** SPEC.md says that a request is refused. That's taken to mean a request for heights, so this returns the published records as they are, and `carry_all` refuses them.

## Rules that must always hold
1. I never get heights from two datum realizations in one answer. The refusal tells me which benchmarks conflict.
2. My carried height is the published height plus the rate times the elapsed days, exact to the micrometre, with a half rounded away from zero.
3. Each height that I get is for the benchmark that I asked for, and none is left out.
4. An uncertainty is never smaller than the record implies.
5. A register record that I parse and write back is the same text.
6. No benchmark is fetched twice in one of my requests.
7. My program stays within the register's request rate, however many of its tasks are asking.
8. My request fails with `FetchError` only if an id is invalid or a fetch failed, and the error names that id.
9. When my request fails as `:busy`, the pause is longer than zero, and none of my tasks gets a turn until it's over.

## Other rules
- Nothing is kept between requests, so a later one sees a revised record.
- An id that's repeated gets its height each time, and an empty request gets an empty answer.
- Every id is checked before anything is sent. Small letters are refused, and not turned into capitals.
- Benchmarks are fetched one at a time, in order. The first that fails ends the request, even if those before it already mix realizations.
- A 429, or a 503 with Retry-After, fails the request as `:busy`, and holds up every task's next fetch for that time. That's a minute if a 429 gives none, and a day at most.
- A Retry-After that comes to no time, such as 0 or a date that has passed by this machine's clock, counts as not given. So its 429 pauses for a minute, and its 503 fails as `:status(503)` and starts no pause.
- A request waits as long as its turn takes, unless its task has a deadline. If the turn would come too late, it fails as `:no_turn`.
- While 60 calls are still going, no other request gets a turn, however long the lent client holds them back.
- Redirects aren't followed, since each would be a request that took no turn. One fails the request as `:status`.
