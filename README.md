# Log Pattern Counter

Nobody on call can read a million log lines. This HTTP service groups them into *templates*, such as
`user <*> logged in from <#>`, with *blanks* where the words vary. It then compares two periods, such as
the hours before and after a release, and tells you which kinds of message appeared, vanished, surged or
fell, and which values changed inside them. It keeps every line, and can give each one back exactly.

Shippers send it lines, and engineers read the reports. Maintainers can read too, and can *merge*
templates that belong together, or *pin* one so that it never grows more general.

## Getting started
Build the server and start it. Each role has a list of `name:token` pairs, separated by commas. It won't
start unless all three roles have tokens, and no token has two roles. Outside a trial, use long random
tokens in place of these.

```sh
stet build
export SHIPPER_TOKENS=web:[REDACTED]
export ENGINEER_TOKENS=ann:[REDACTED]
export MAINTAINER_TOKENS=bo:[REDACTED]
tmp/main
```

It listens on `HOST` and `PORT`, which are 127.0.0.1 and 8080 unless you set them. It keeps its data in the
folder `DATA`, which is `data` by default. **Only copy that folder while the server is stopped,** whether or
not it's for an upgrade, since a copy that's made while it runs may not open. Do make a copy before an
upgrade. This release opens any earlier one's data, but an earlier one may not open this one's.

### See what a release changed
From another terminal, ship some lines from each side of a release at noon, and compare the two hours.

```sh
curl 127.0.0.1:8080/lines -H 'Authorization: Bearer [REDACTED]' --json '{"lines": [
  {"at": "2027-01-06T11:10:00Z", "text": "user ann logged in from 10.0.0.1"},
  {"at": "2027-01-06T11:20:00Z", "text": "cache warmed in 35ms"},
  {"at": "2027-01-06T12:10:00Z", "text": "user bo logged in from 10.0.0.7"},
  {"at": "2027-01-06T12:20:00Z", "text": "query failed after 3 tries"}]}'

curl -G 127.0.0.1:8080/compare -H 'Authorization: Bearer [REDACTED]' \
  -d before_from=2027-01-06T11:00:00Z -d before_to=2027-01-06T12:00:00Z \
  -d after_from=2027-01-06T12:00:00Z -d after_to=2027-01-06T13:00:00Z
```

```json
{"lines_before": 2, "lines_after": 2,
 "appeared": {"total": 1, "templates": [
   {"template": 3, "text": "query failed after <#> tries", "before": 0, "after": 1}]},
 "vanished": {"total": 1, "templates": [
   {"template": 2, "text": "cache warmed in <#>", "before": 1, "after": 0}]},
 "surged": {"total": 0, "templates": []},
 "fell": {"total": 0, "templates": []}}
```

The two logins are one template, which isn't listed because its share of the traffic hasn't moved. In a
template, `<#>` stands for a word with a digit, and `<*>` for other words that vary. A maintainer can pin
the new template like this:

```sh
curl -X PUT 127.0.0.1:8080/templates/3/pin -H 'Authorization: Bearer [REDACTED]'
```

### See which values changed
A change can also hide inside a template's blanks. Ship two more lines, and compare the values. By
default a value needs 20 lines, so this asks for fewer.

```sh
curl 127.0.0.1:8080/lines -H 'Authorization: Bearer [REDACTED]' --json '{"lines": [
  {"at": "2027-01-06T11:30:00Z", "text": "GET /cart status 200"},
  {"at": "2027-01-06T12:30:00Z", "text": "GET /cart status 500"}]}'

curl -G 127.0.0.1:8080/compare/values -H 'Authorization: Bearer [REDACTED]' \
  -d before_from=2027-01-06T11:00:00Z -d before_to=2027-01-06T12:00:00Z \
  -d after_from=2027-01-06T12:00:00Z -d after_to=2027-01-06T13:00:00Z -d min_count=1 -d template=4
```

```json
{"appeared": {"total": 1, "values": [
   {"template": 4, "text": "GET /cart status <#>", "blank": 0, "value": "500",
    "before": 0, "after": 1, "template_before": 1, "template_after": 1, "example": 6}]},
 "vanished": {"total": 1, "values": [
   {"template": 4, "text": "GET /cart status <#>", "blank": 0, "value": "200",
    "before": 1, "after": 0, "template_before": 1, "template_after": 1, "example": 5}]},
 "surged": {"total": 0, "values": []}}
```

`before` and `after` count the lines with that value, out of the template's `template_before` and
`template_after`. `blank` is the place in a line's `values`, from 0, and `example` is a line's ID.

## Routes
| Route | Who | What it does |
|-|-|-|
| `POST /lines` | shipper | It saves a batch, and returns each line's `id` and `template`. If you send an `Idempotency-Key`, a retry within a day is safe. |
| `GET /lines/:id` | engineer | It returns the line's exact `text`, its `template`, and its `values` for that template's blanks. |
| `GET /templates?cursor&limit` | engineer | It lists the templates, oldest first. |
| `GET /templates/:id` | engineer | It returns a template's `text`, `count`, `first_seen`, `last_seen`, `pinned` and `old_ids`, which are the IDs of those that were merged into it. |
| `GET /templates/:id/values` | engineer | It lists up to 100 common values for each blank. Once a blank has had more, a count may be short by up to `undercount`. |
| `GET /templates/:id/counts?from&to&step` | engineer | It returns the template's count in each `minute` (the default), `hour` or `day`. |
| `GET /templates/:id/lines?from&cursor&limit` | engineer | It lists the template's lines in time order, and then in the order that they arrived. |
| `GET /compare?before_from&before_to&after_from&after_to&factor&min_count&limit` | engineer | It lists the templates that `appeared`, `vanished`, `surged` and `fell`. |
| `GET /compare/values?before_from&before_to&after_from&after_to&factor&min_count&min_percent&template&limit` | engineer | It lists the values that `appeared`, `vanished` and `surged` in the blanks of one `template`, or of all that have lines in both periods. |
| `PUT` or `DELETE /templates/:id/pin` | maintainer | It pins the template, or takes the pin off. |
| `POST /templates/:id/merge` | maintainer | It merges the template `{"into": ID}`. With `"and_covered": true`, up to 5,000 others that the result covers are merged in too, and `covered_left` says how many remain. If `:id` was already merged into some other template, the reply is 409 `already_merged`. |
| `GET /healthz` | anyone | It says whether the server is ready. |

A maintainer can also do all that an engineer can. Times are RFC 3339, and a period includes its start
but not its end. `limit` is 50 unless you ask for up to 200, and a page's `next` is the following `cursor`.

## Reading the reports
`/compare` judges each template by its share of all the traffic, so doubling everything flags nothing. A
template *surged* if its share is at least `factor` times what it was, which is 2 by default. It *fell* if
it would have surged with the periods swapped, so one late line doesn't hide a message that has stopped.
To be listed, a template needs `min_count` lines, which is 1 by default.

A template that already had over half of the traffic can't surge at `factor` 2, since its share can't
double. Its flood can still put the others in `fell`, even if their counts are the same as before.

`/compare/values` judges each value in the same way, by its share of its own template's lines. By default
a value needs 20 lines (`min_count`) and a share of 1% (`min_percent`).

The rest of this section is fine print, and NOTES.md has the other rules, such as how lines are grouped.

### Alarm words
A word such as `error` or `failed` keeps a line out of the template for good news, so that it shows up in
`/compare`. src/alarms.stet lists them, and `can’t` counts as `can't`. In upper or lower case, one is found:
- by itself, or as a part of a longer word, as in `ERROR:root:mail` or `status:failed`;
- in single quotes, whatever follows them, as in `'failed'.` or `'connection refused'.`;
- after the two characters `\t`, `\n` or `\r`, as in Docker's JSON;
- after a terminal's color, such as `␛[31m`, or its `␛[K`, where `␛` is the escape byte.

Any other form can still hide an error in a blank, such as `TimeoutError`, `errors`, `#011ERROR`, `␛[mERROR`
or `\u001b[Kerror`. So can a template that an earlier release saved, since it keeps its lines. If it took
`'failed'.` along with `'done'.` then, it still does. `/compare/values` lists such a word once it meets the
thresholds.

### Dates
`/compare/values` ignores a word that's only its own line's date, in any blank. That's the date of the
line's `at` in UTC, written as `2027-01-07` or `2027/01/07`, as a whole word. It isn't in a list's `total`
and uses up none of `limit`, but its line still counts in `template_before` and `template_after`.
- Any other date is a value like any other. So is one that's written in another way, or is part of a
  longer word, such as `app-2027-01-07.log`. So a log that's written in local time, or with dates such as
  `Jan 7`, can still have its dates listed.
- If a date is its own line's on only some lines, the others have to earn it a row, and that row counts
  every line that has it. So `job due 2027-01-07` hasn't vanished just because that day has come.

## Limits
The times and sizes that are given as examples were measured on a four-core machine.

### Shipping
- **A batch may have 1,000 lines and 1 MiB, and a line may have 64 KiB.**
- **Shipping slows as templates multiply.** A million lines take about 40 seconds with 100 templates, and
  about three minutes with 10,000. Lines with no rare word slow the most, even after their templates are
  merged. A CSV log that's drawn from short lists of words takes 5 seconds for its first 30,000 lines, and
  100 seconds for 300,000.
- **A batch that needs over 10 seconds of CPU time gets 422,** and other writers wait meanwhile. That can
  happen with some 100,000 templates of one length that have no rare word. Send it in smaller parts.
- **A batch whose rows come to over 64 MiB gets 413,** and has to be split too. Its rows include all the
  common values of each template that it has a line for, so 1,000 templates that each have 20 blanks of
  long IDs can reach that.

### Reading
- **A comparison of values gets 503 or 504 after 30 seconds.** It reads every line in both periods. There's
  no limit on those as such, but a million take 4 to 7 seconds, and about four million is the most that
  finish. Ask again for shorter periods, or for one `template`.
- **It gets 507 if one template's values need over 1 GiB,** or about three quarters of `STET_MEMORY`. A
  million lines need about 250 MB with five blanks, and about 650 MB if each is 680 bytes of JSON.
- **Many comparisons at once can get 429.** Those that run share the cores, so each takes longer. Ask again
  when fewer are running.
- **A reply can reach 315 MB.** One that the server hasn't the memory for gets 507 or 500, so ask for fewer
  rows. A page of very long templates may be shorter than `limit`.

### Storage
- **No line is ever deleted,** so when the disk is full, new batches are refused.
- **Every pattern stays in memory, even after a merge,** and batches get 503 once that's full. With
  `STET_MEMORY` at 256 MB, there's room for about 78,000 templates of 30 words.
- **A template with very many old IDs is slow to list and to merge away.** With 5,000, a page of its lines
  takes under a tenth of a second. With 450,000, a page takes 5 seconds, and so does merging it away. With
  600,000, merging it away gets 413, though others can still be merged into it.

## What's proved and what's tested
A proof covers every input, and a test covers only those that it tries.

### What's proved
- *Lines.* Each line of a batch gets the next ID, and no other line is saved. Reading that ID, then or
  after any later changes, gives the line's own time and its exact text. No route changes or removes a
  saved line, or any version of a pattern.
- *Templates.* A line goes to the template whose pattern was the first ever to cover it, or to what
  that was merged into. So the same line always goes to the same template. That an earlier release's
  pattern covers just the lines that it did then is only tested.
- *Alarm words.* A line only widens a template that has the same alarm words in the same places, and the
  wider pattern still has just those. Finding the alarm words in a line, and keeping them out of the
  blanks that a template already has, are only tested. The proof goes by the alarm words that a template
  is known to have, and one from an earlier release may hold others.
- *Counts.* Each saved minute, hour and day, and each template's total, is the number of saved lines
  that belong in it.
- *`/compare`.* `lines_before` and `lines_after` are the number of lines whose timestamps are in each
  period. Each list is of just the templates that appeared, vanished, surged or fell and have `min_count` lines,
  with their true counts and a true `total`. It's in order of the move in share and then of ID, and is cut
  only at `limit`. A share that held steady or fell is never a surge, and one that held steady or rose is
  never in `fell`.
- *Doubling.* If every line is in one period twice as often as in the other, or any other whole number
  of times, `/compare` flags nothing, whatever was learned, pinned or merged meanwhile.
- *`/compare/values`.* These are proved of the step that judges one blank. Gathering the blank's values
  from the store, and putting what's found into the report's lists, are only tested.
  - Just the values that meet the rules are found, each once and with its true counts.
  - If every value is in one period twice as often as in the other, or any other whole number of times,
    none is found.
  - Nothing is found in a blank that only holds its own lines' dates, and a value that isn't a date is
    never left out as one. Which words are dates, and which day a line is on, are only tested.
- *Merges.* When one template is merged into another, the survivor gets its total, its count in every
  period, its ID and its old IDs. No third template's count or ID moves. The merge is refused just when
  the two differ in length, or it would widen or remove a pinned one, and then nothing changes.
  `and_covered` makes more such merges. That the route makes every merge that you ask for, and reports
  a refusal with the right error, is only tested.
- *Old IDs in a merge.* Without `and_covered`, a merge removes no template but the one whose own ID is in
  its path. A merge from an old ID is always refused, and changes nothing, unless both IDs already stand
  for one template. Then it's never refused.
- *IDs.* Every template ID that was given out leads to a template. Once two IDs stand for one template,
  they always will.
- *Pins.* While a template is pinned, no route changes its pattern or merges it away. Putting a pin on
  and taking it off are only tested.

### Where the proofs stop
- They start from a request that has been read, and end at a reply that has yet to be written as JSON.
  The handlers' few lines in between are only tested, such as which period is "before". For lines, the
  proof is of `ship_and_read`, which makes the same calls as the two handlers.
- They're about calls that return. That a good request doesn't get a 500 is only tested. A batch or a
  merge can also be refused for its size or its CPU time, and then changes nothing (see Limits).
- Most start from a valid store (src/validity.stet and src/homes.stet). A new one is valid and every
  route keeps it so, but nothing checks the rows that another release saved.
- They take the toolchain's word for what its store does.

### What's checked at every change
The server refuses a change to its data unless these hold.
- Each new line adds 1 to its own template's minute, hour and day, and no other bucket moves.
- A template's total moves only by its own new lines and by the totals that are merged into it.
- Every old ID follows its template, which still covers the pattern that the ID had.
- Only a shipper adds lines, and only a maintainer pins or merges.

### What's only tested
- Tests alone cover where words begin and end, and which template a line widens or starts if none covers it.
- They cover a template's text, `first_seen` and `last_seen`, a line's `values`, and which templates
  `and_covered` takes.
- They cover common values and their `undercount`, paging, and finding the rows for a template's `counts`
  and `lines` routes.
- For `/compare/values`, they cover finding the templates and their lines in each period, a row's `example`,
  each list's order, `total` and cut, and that a report too large for the memory is refused. The refusal
  after 30 seconds, and the 429 for many at once, were only tried by hand.
- They cover who may read, retries, callers at the same time, and surviving crashes and disk faults.
- The scripts in test/ time long words, logs with no rare word, and listing after a large merge.

src/histories.tests takes the server through random batches, pins, merges and restarts. It compares
the replies with those that src/model.tests works out from a plain list of what was shipped.

## Working on the code
A batch comes in at src/line_routes.stet. Each line is split by words.stet, read by pattern.stet and
alarms.stet, given a template by learning.stet, and saved by batches.stet. The reports are worked out in
comparison.stet and value_comparison.stet. state.stet has the stored data and the rules for changing it, and
earlier_releases.stet says which lines the templates in old data take. Tests share the helpers in
fixtures.tests and scenes.tests, and scripts share those in test/driver.stet.

A change has to pass these two commands. The scripts are too slow for their time limits without `--thorough`.

```sh
stet prove --thorough
stet test --thorough --scripts
```

slow/million.stet plants four changes among a million lines, and fails unless `/compare/values` lists just
those within 30 seconds, while shipping goes on. slow/merged_lines.stet pages through a million lines of 5,000
merged templates. They're too slow for `stet test`, so after `stet build`, run each like this:

```sh
PROGRAM=tmp/main DATA=$(mktemp -d) PORT=8099 URL=http://127.0.0.1:8099 stet run slow/million.stet
```
