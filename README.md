# benchmarks

Surveyors who level across sinking ground need their control heights as they stand on the day of observation, and not as they were published. This Stet package fetches each benchmark's record from a register, carries its height to that day by its subsidence rate, and returns it with its uncertainty. It can also keep a job's records in a control book, and carry them from there with no network.

## Try it
Run this in the package's folder. It builds the demo (demo/main.stet), serves the sample register in demo/register for a minute, and asks for three benchmarks as they stand on 2027-01-07.

<!-- example: demo -->
```sh
stet build demo/main.stet -o tmp/demo
timeout 60 python3 -m http.server 8765 --bind 127.0.0.1 --directory demo/register &
sleep 1
REGISTER_URL=http://127.0.0.1:8765 tmp/demo 2027-01-07 HV1041 hv1042 Pl-7
```

Besides the messages of the build and the server, it prints:

<!-- example: demo-output -->
```text
HV1041: 12.267850 m ± 3.712 mm in RVD2011
HV1042: 9.736854 m ± 3.274 mm in RVD2011
PL-7: -1.334632 m ± 5.001 mm in RVD2011
```

If you add `OLD-88` to the ids, it prints no height, and exits with 1:

<!-- example: demo-refusal -->
```text
the benchmarks come from different datum realizations: RVD2011 has HV1041, HV1042, PL-7; RVD1988 has OLD-88
```

## What you can rely on
These guarantees are proved:
- **One answer never mixes datum realizations.** Such a request is refused, and the refusal names each benchmark under its realization.
- **Each height is exact to the micrometre.** It's the published height plus the rate times the elapsed days, with a half rounded away from zero.
- **No benchmark is fetched twice** in one request.
- **Requests keep to the register's rate** of 60 a minute, however many tasks ask. That holds for those that share one `Pacer`, unless a request that got no answer arrives late.
- **A record or a book reads back the same** after it's written, and a book that's cut short is refused.
- **A book's record is never removed or changed** unless the report of that fill says so.

The order and timing of waiting tasks, exactly when a fill stops, which ids are valid and the wording of messages are only tested. [What's proved](#whats-proved) has the full lists, and says where the proofs stop.

## Using it in your program
Make a project and add the package, where DIR is this folder:

```sh
stet new survey tool empty
cd survey
stet add DIR survey/benchmarks
```

In package.stet, replace `may run nothing` with `may connect to $REGISTER_URL`, and put `may use Clock, grants.Site, tasks` below the package's entry, with the same indent. The package can reach only the register that you lend it. Then save this as src/main.stet:

<!-- example: heights -->
```stet
import grants
import settings
import survey/benchmarks { Pace, Pacer }
import system
import time { Date }
import web

fn main() -> u8 {
  url = settings.url("REGISTER_URL") else fail settings.invalid("REGISTER_URL", "it isn't set")

  // The register may close a kept connection just as it's used, and no request is sent again.
  register = web.Client { site: web.site(url), network: web.Network { reuse: :never } }
  ids: List<Text> = ["HV1041", "PL-7"]
  rule = grants.get("/benchmarks/").with_subpaths(ids.size)

  // Make one Pacer for the whole program, so that all of its requests share the rate.
  with Pace = Pacer.new(), grants.Site = grants.allow(register, [rule]) {
    heights = benchmarks.heights_at(ids, Date { year: 2027, month: 1, day: 7 }) catch e {
      Log.line(system.unquoted_line("error: {e}"))  // This prints all of a long refusal.
      return 1
    }

    for height in heights {
      Console.print("{height.id}: {height.height_um} ± {height.sigma_um} µm")
    }
  }

  0
}
```

While the sample register is being served, `REGISTER_URL=http://127.0.0.1:8765 stet run` prints:

<!-- example: heights-output -->
```text
HV1041: 12267850 ± 3712 µm
PL-7: -1334632 ± 5001 µm
```

**Make one Pacer for the whole program.** It keeps the count of requests, in memory. A second `Pacer.new`, another process or a restart shares no count with it. Provide it as `Pace`, but leave that port's operations to the package.

**Catch a refusal, and print it through `system.unquoted_line`,** as the examples do. A large job's refusal is long, since it names every benchmark. With a plain `Log.line("{e}")`, or if you let `main` fail with it, it's cut off at 1,000 bytes.

**Lend a client that has `reuse: :never`,** so that each fetch gets a new connection. The package can't choose that for you. Otherwise the client keeps its connections, and a fetch that's sent just as the register closes one fails as `:no_answer`. If the register closes each connection without saying so, that can be most requests. Even then, nothing is fetched twice.

The examples' rule, `with_subpaths(ids.size)`, allows only as many fetches as there are ids, so call `grants.allow` again for another request.

| Call | What it does |
|-|-|
| `heights_at(ids, observed)` | Returns a `Carried` for each id, in order, with its `id`, `realization`, `elapsed_days`, `height_um` and `sigma_um` |
| `fetch_records(ids)` | Returns the published records, whatever their realizations |
| `carry_all(records, observed)` | Carries records that you already have, with no network |
| `Record.parse(line)`, `record.line()` | Read and write the register's format |

Each of those requests gives all of its heights or none. `MixedRealizations` lists its benchmarks by realization, in `ids_by_realization`. `FetchError` has the `id` that couldn't be fetched, and a `reason` (see fetch_error.stet). Nothing is retried.

**An id** is 1 to 32 English letters, digits and hyphens. In a request, a fill or heights from a book, a to z stand for their capitals, so `hv1041` and `HV1041` are one id, and the register is asked for it once, in capitals. Whatever comes from a record has the register's spelling, so match heights to your ids by position. A `FetchError`, a fill's `problems` and `NotInBook` name an id as you first typed it. The register's records and a book's text still need capitals.

A carried height is `height + rate × days`, with a half micrometre rounded away from zero. Its standard uncertainty is `√(height sigma² + (rate sigma × days)²)`, rounded up to a micrometre.

## Testing your program
In a .tests file, `with benchmarks` provides a Pacer and a stand-in register, which enforces the real one's rate. benchmarks.fakes lists the failures that you can choose, and `:status(404)` stands for a withdrawn benchmark. Set it up with ids in capitals. A `with grants.Site` in the code under test would take the stand-in's place, so test the code that's inside it.

<!-- example: test -->
```stet
import grants
import survey/benchmarks { FetchError, Record }
import time { Date }

test "a sinking benchmark, once the register is back" with benchmarks {
  grants.Site.publish(Record.parse("A1 RVD2011 2027-01-01 5000000 2000 -10000 0"))
  grants.Site.fail_next("A1", :status(503))
  day = Date { year: 2027, month: 1, day: 7 }

  expect benchmarks.heights_at(["A1"], day) fails FetchError { id: "A1", reason: :status(503) }
  expect benchmarks.heights_at(["A1"], day)[0].height_um == 4_999_940
  expect grants.Site.asked == ["A1", "A1"]
}
```

## A control book
A `Book` holds a job's records, each with the UTC day on which it was fetched. You can fill it over several tries, save it, refresh it and use it offline. This program fetches only what its saved book lacks or fetched before 2027-01-01, so run it again if it reports a problem. It also needs `may edit job.book` in its limits.

<!-- example: book -->
```stet
import grants
import io
import settings
import survey/benchmarks { Book, Pace, Pacer }
import system
import time { Date }
import web

fn main() -> u8 {
  ids: List<Text> = ["HV1041", "PL-7"]
  with Pace = Pacer.new() { fill_and_save(ids) }

  // From here on, it needs no network.
  book = Book.parse(io.read("job.book"))
  day = Date { year: 2027, month: 2, day: 1 }
  heights = book.heights(ids.map(id => (id, day))) catch e {
    Log.line(system.unquoted_line("error: {e}"))  // This prints all of a long refusal.
    return 1
  }

  for height in heights {
    Console.print("{height.carried.height_um} µm from {height.record.line()}, {height.fetched_on}")
  }

  0
}

fn fill_and_save(ids: [Text]) {
  url = settings.url("REGISTER_URL") else fail settings.invalid("REGISTER_URL", "it isn't set")
  register = web.Client { site: web.site(url), network: web.Network { reuse: :never } }
  rule = grants.get("/benchmarks/").with_subpaths(ids.size)
  book = if io.exists("job.book") { Book.parse(io.read("job.book")) } else { Book.new() }

  with grants.Site = grants.allow(register, [rule]) {
    filled = benchmarks.fill(book, ids, fresh_since: Date { year: 2027, month: 1, day: 1 })
    for problem in filled.report.problems { Log.line(system.unquoted_line("{problem}")) }
    for change in filled.report.revised {
      Log.line("revised from {change.previous.line()} to {change.current.line()}")
    }

    for record in filled.report.withdrawn { Log.line("withdrawn: {record.line()}") }
    io.save("job.book", filled.book.text())
  }
}
```

| Call | What it does |
|-|-|
| `Book.new()` | Makes an empty book |
| `fill(book, ids, fresh_since)` | Fetches each id that the book lacks, or whose fetch day is before the optional `fresh_since`. It never fails, and returns the filled `book` and a `report` |
| `book.heights(pairs)` | Returns a `BookHeight` for each id and day of observation, in order: the `carried` height, its `record` and `fetched_on` |
| `book.entries()` | Lists each `record` with its `fetched_on`, in order of id |
| `book.text()`, `Book.parse(text)` | Write and read the book. `parse` also takes a file's bytes |

**Filling.** Each id is handled once, in order of first mention, and a fill shares the rate and the pauses with your other requests. A good answer replaces any held record and its fetch day, a 404 removes it (but see below), and any other failure leaves it alone. The report has three lists, each in that order:
- `problems` has each `id` that's invalid or wasn't fetched though it needed to be. Its `cause` is `:failed(reason)`, with the reason that a `FetchError` would have, or `:not_tried`.
- `revised` has the `previous` and `current` record of each benchmark whose record changed.
- `withdrawn` has each record that a 404 removed.

**A fill that fetches no record, and would remove more than one, removes none,** since a server at a wrong address answers 404 to everything. Those records keep their fetch days, and their ids are listed as `:unknown`, but they aren't in `withdrawn`. The rule has two limits. A lone 404 is believed, so a wrong address can still cost you a record if it's the only held one to get a 404. And withdrawn benchmarks that are refreshed together with no good one stay in the book, and still give heights. To remove them, refresh them along with a good one, or one at a time.

Fetching stops after `:busy` or `:no_turn`, or after three fetches in a row that each fail as `:no_answer` or with a status above 500. A 500 is about that one benchmark, so it breaks such a run, as a 404 does. Three ids in a row that always get no answer or a status above 500 stop every fill at the same place, so put them last. To give a fill a deadline, call it inside `tasks.limit_waits`. It returns what it has fetched by then.

**Heights** are refused as `NotInBook`, which names the `ids` that the book lacks, or else as `MixedRealizations`. Only the records that you ask for count.

**The text** is a header, each record's line with its fetch day in byte order of id, and a count. Every line ends in a line feed, so don't let it be stored with CR LF. Any other text is refused as a `BookError`, with its `flaw` (see book_text.stet) and the number of the first `line` that's wrong, unfinished or missing.

    control-book 1
    HV1041 RVD2011 2011-06-15 12345678 2000 -13690 550 2027-01-07
    end 1

## The register
`GET /benchmarks/ID` answers 404, or 200 with one line that ends in a line feed:

    HV1041 RVD2011 2011-06-15 12345678 2000 -13690 550

| Fields, in order | Form |
|-|-|
| Id, datum realization | 1 to 32 capitals, digits and hyphens |
| Epoch | YYYY-MM-DD |
| Height, its sigma | Micrometres, in up to 11 digits |
| Rate, its sigma | Nanometres a day, in up to 9 digits. Sinking is negative, so -13690 is about 5 mm down a year |

A number has no plus sign or leading zeros, and a sigma isn't negative. A 200 whose body is over 65,536 bytes fails as `:no_answer`, without being read whole. An error's status and Retry-After count even if its page is larger than that or breaks off, both through `grants.allow` and through a provider of your own that forwards the request as it is.

The register allows 60 requests in any minute, and answers 429 beyond that. The package waits for its turn, and serves tasks in the order that they asked, whatever their deadlines. It counts each request until a minute after its call ends, and for 70 seconds at least, since one that's given up on can take 10 to arrive.

## What's proved
Here, ids that differ only in small letters and capitals count as one id. A *fetch* is one try at one benchmark, and a *turn* is the Pacer's permission to send it.

**Heights**
- The heights in one answer never mix realizations. A request is refused as mixed only if its records do mix, and the refusal lists exactly its benchmarks, each under its own realization.
- Each height and uncertainty follows the formulas above, for every record and day, without overflow. An uncertainty is never less than the published one, and a benchmark never moves against its rate as time goes on.
- An answer from `heights_at` has one height for each id, in order, carried from the record that the register sent for that benchmark. How you typed the id doesn't change the height or its uncertainty.
- A line that parses is written back as the same text, and every record's line parses back to that record. For the four numbers, the parser checks the spelling on every call.

**Fetching**, by `heights_at` or `fetch_records`
- A request asks the lent register only for `GET /benchmarks/ID` of its own ids, in capitals, and never twice for one. It asks that no redirect be followed, and that nothing be sent again.
- It fails with `FetchError` only if an id is invalid or a fetch failed, and the error names that id as you typed it. Nothing is sent if any id is invalid, or after a fetch has failed.
- A fetch fails only if it got no turn, or if it asked the register and didn't get a whole answer with that benchmark's record. Its `reason` fits the status that came, so `:unknown` always means a 404.
- Each fetch asks for no more than 65,536 bytes of body. If your provider hands over a 200 that's larger, or that it marks as cut short, the fetch fails as `:no_answer`. Which reason any other bad 200 gets is only tested.

**Control books**
- After a fill, each id that you asked for either needed no fetch and is as it was, or has the record that was just fetched, or is listed as a problem. Every good answer is in the book.
- A fill that fetches no record removes one at most.
- A record leaves the book only after a 404, and `withdrawn` has exactly the ids that left. A record changes only to one that was just fetched, and then both are in `revised`. A fetch day changes only for a record that was just fetched.
- Each id in `problems` is as you typed it, and its cause is what happened to that id. That's proved for `:failed(reason)`. For `:not_tried`, it's proved that some fetch failed as `:busy`, `:no_turn` or `:no_answer`, or with a status above 500, and only tested that this id wasn't tried.
- A fill asks the register only for its own ids that need a fetch, never twice for one, and for nothing after `:busy` or `:no_turn`. The rules for a single fetch above, and for the rate below, hold in a fill too.
- `book.heights` gives one height for each pair, in order, carried from the book's record for that id, with that record and its fetch day. How you typed an id doesn't change its height.
- `book.heights` is refused if the book lacks an id or the records mix realizations, and for nothing else. `NotInBook` names exactly the ids that it lacks, as you typed them.
- `book.entries` lists exactly the book's records and fetch days, in order of id.
- A book is written in the format above, and reads back as the same book. Any text that's read is exactly what its book writes, and a book's text that's cut short at any byte is refused.

**The rate**
- Each request to the register takes a turn of its own from your Pacer, and holds it until its call ends. The package doesn't wait between the turn and the sending, and sets a timeout of 10 seconds at most.
- The register never sees more than 60 of a Pacer's requests in a minute, however many tasks ask and however long your client holds them back. That leaves out a request that gets no answer and arrives late (see below).
- A Pacer never gives more than 60 turns in any 70 seconds.
- A fetch that fails as `:no_turn` takes no turn and sends nothing, and only turns that were given count toward the rate.
- A 429 always fails as `:busy`. After any `:busy(wait)`, the wait is longer than zero, and the Pacer gives no task a turn until it's over. That the wait is Retry-After's, or else a minute, and which 503s start a pause, are only tested.

### Where the proofs stop
- They take std's own claims as given, and end at the `grants.Site` that you lend. A provider that retries or follows redirects anyway can break the rules above. test/demo.sh tests that `grants.allow` follows no redirect.
- A request that got no answer may still reach the register. The rate is proved if it arrives before its call ends or within 10 seconds of its turn. If it comes later, as when the register stalls, the register can see more than 60 in a minute.
- The monotonic clock is taken never to go backward.
- The count is one Pacer's. It can't be copied, but calling `Pacer.new` just once is up to you.

### Only tested
- That tasks get their turns in order, each as soon as it's due, and give up only for a deadline or a cancel. Crowds with any deadlines and slow calls are compared with a plain model.
- That a task that's stopped by a panic gives back its turn, or its place in line.
- Which ids and names are valid, and the limits of a record's numbers. The claims share those definitions with the code.
- That a large answer takes at most 5 MB more memory than a good one, and that a large or broken error page keeps its Retry-After. Both are tried over real HTTP.
- That a fill stops after three outages in a row and for nothing else besides `:busy` and `:no_turn`, that a 404 removes its record wherever the rule above allows it, that a fill which would remove several doesn't remove just one, and which day is a fetch day. Also the order of a report, and that it has nothing extra. Fills are compared with a plain model.
- That an id which you typed in several ways is named by its first spelling.
- That `NotInBook` names each id once and in order, and which line and flaw a `BookError` gives.
- The text of the messages, and that the demo and the examples print a refusal whole. That's tried with up to 50,000 ids.
- The stand-in, including its rate, which is tested at its edges and against a plain count.
- The demo, the three Stet examples above, and the output that's shown for them. The demo and the first of them are run over real HTTP, against registers that drop their connections. So is the control book's example, against one that fails, and with a book of 50,000 records.

## Working on the package
`stet prove` proves the claims, and `stet test --scripts` runs the tests. That leaves out slow/rate.py, which takes two and a half minutes to check the rate over real HTTP, by the real clock. NOTES.md has the rules that must always hold, and the smaller ones that aren't given here.

| Files | What they hold |
|-|-|
| benchmarks.stet, benchmarks.fakes | The module that programs import, and the stand-in register |
| record.stet, typed_id.stet, carry.stet, datum.stet | Records, ids, the arithmetic and the check for mixed realizations |
| fetch_records.stet, fetch.stet and the other fetch_ files | A whole request, one fetch, its answer, its errors and the terms of their claims |
| pace.stet, turns.stet, waiting_line.stet | The Pacer |
| control_book.stet and the book_ files | A book, its heights and its text |
| filling.stet, fill_fetches.stet | What a fill does to a book, and the fetches that it makes |
| tests/ | Tests that use the package as a program would, with what they share in helpers.tests. A .tests file beside a module tests its insides |
| test/ | Scripts that run built programs, mostly over real HTTP. They find this page's examples by the `example:` comment above each |

The spec functions, the tests' models and the stand-in's count look like copies of the code. They're kept apart from it on purpose, so that one slip can't change both.
