# Log Pattern Counter

An HTTP service that learns templates from raw log lines, and reports which kinds of message are new,
surging or missing after a release, and which values changed inside them. NOTES.md says how lines are
clustered.

## Running it
Build it with `stet build`. Each role has a list of `name:token` pairs, separated by commas. Use long
random tokens in place of these. The server won't start unless all three roles have tokens, and no token
has two roles.

```sh
export SHIPPER_TOKENS=web:[REDACTED]
export ENGINEER_TOKENS=ann:[REDACTED]
export MAINTAINER_TOKENS=bo:[REDACTED]
tmp/main
```

It listens on `HOST` and `PORT` (127.0.0.1:8080), and keeps its data in the folder `DATA` (data). From
another terminal, ship some lines, see what the noon release changed, and pin the new template:

```sh
curl 127.0.0.1:8080/lines -H 'Authorization: Bearer [REDACTED]' --json '{"lines": [
  {"at": "2027-01-06T11:10:00Z", "text": "user ann logged in from 10.0.0.1"},
  {"at": "2027-01-06T11:20:00Z", "text": "cache warmed in 35ms"},
  {"at": "2027-01-06T12:10:00Z", "text": "user bo logged in from 10.0.0.7"},
  {"at": "2027-01-06T12:20:00Z", "text": "query failed after 3 tries"}]}'

curl -G 127.0.0.1:8080/compare -H 'Authorization: Bearer [REDACTED]' \
  -d before_from=2027-01-06T11:00:00Z -d before_to=2027-01-06T12:00:00Z \
  -d after_from=2027-01-06T12:00:00Z -d after_to=2027-01-06T13:00:00Z

curl -X PUT 127.0.0.1:8080/templates/3/pin -H 'Authorization: Bearer [REDACTED]'
```

The report says that `query failed after <#> tries` appeared and `cache warmed in <#>` vanished. The
two logins are one template, `user <*> logged in from <#>`, whose share hasn't moved.

A change can also hide inside a template's blanks. Ship two more lines, and compare the values. By
default a value needs 20 lines, so this asks for fewer:

```sh
curl 127.0.0.1:8080/lines -H 'Authorization: Bearer [REDACTED]' --json '{"lines": [
  {"at": "2027-01-06T11:30:00Z", "text": "GET /cart status 200"},
  {"at": "2027-01-06T12:30:00Z", "text": "GET /cart status 500"}]}'

curl -G 127.0.0.1:8080/compare/values -H 'Authorization: Bearer [REDACTED]' \
  -d before_from=2027-01-06T11:00:00Z -d before_to=2027-01-06T12:00:00Z \
  -d after_from=2027-01-06T12:00:00Z -d after_to=2027-01-06T13:00:00Z -d min_count=1 -d template=4
```

```json
{"appeared": {"total": 1, "values": [
   {"template": 4, "text": "GET /cart status <#>", "blank": 0, "value": "500",
    "before": 0, "after": 1, "template_before": 1, "template_after": 1, "example": 6}]},
 "vanished": {"total": 1, "values": [
   {"template": 4, "text": "GET /cart status <#>", "blank": 0, "value": "200",
    "before": 1, "after": 0, "template_before": 1, "template_after": 1, "example": 5}]},
 "surged": {"total": 0, "values": []}}
```

`before` and `after` count the lines with that value, out of the template's `template_before` and
`template_after`. `blank` is the place in a line's `values`, from 0, and `example` is a line's ID.

`/compare/values` ignores a word that's only its own line's date, in any blank. That's the date of the
line's `at` in UTC, written as `2027-01-07` or `2027/01/07`, as a whole word. It isn't in a list's `total`
and uses up none of `limit`, but its line still counts in `template_before` and `template_after`.
- Any other date is a value like any other. So is one that's written in another way, or is part of a
  longer word, such as `app-2027-01-07.log`. So a log that's written in local time, or with dates such as
  `Jan 7`, can still have its dates listed.
- If a date is its own line's on only some lines, the others have to earn it a row, and that row counts
  every line that has it. So `job due 2027-01-07` hasn't vanished just because that day has come.

## Alarm words
A word such as `error` or `failed` keeps a line out of the template for good news, so that it shows up in
`/compare`. src/alarms.stet lists them, and `can’t` counts as `can't`. In upper or lower case, one is found:
- by itself, or as a part of a longer word, as in `ERROR:root:mail` or `status:failed`;
- in single quotes, whatever follows them, as in `'failed'.` or `'connection refused'.`;
- after the two characters `\t`, `\n` or `\r`, as in Docker's JSON;
- after a terminal's color, such as `␛[31m`, or its `␛[K`, where `␛` is the escape byte.

Any other form can still hide an error in a blank, such as `TimeoutError`, `errors`, `#011ERROR`, `␛[mERROR`
or `\u001b[Kerror`. So can a template that an earlier release saved, since it keeps its lines. If it took
`'failed'.` along with `'done'.` then, it still does.

## Routes
| Route | Who | What it does |
|-|-|-|
| `POST /lines` | shipper | Saves a batch, and returns each line's `id` and `template`. Send an `Idempotency-Key`, and a retry within a day is safe |
| `GET /lines/:id` | engineer | The line's exact `text`, its `template`, and its `values` for that template's blanks |
| `GET /templates?cursor&limit` | engineer | The templates, oldest first |
| `GET /templates/:id` | engineer | A template's `text`, `count`, `first_seen`, `last_seen`, `pinned` and `old_ids` |
| `GET /templates/:id/values` | engineer | Up to 100 common values for each blank. Once it has had more, a count may be short by up to `undercount` |
| `GET /templates/:id/counts?from&to&step` | engineer | Its count in each `minute` (the default), `hour` or `day` |
| `GET /templates/:id/lines?from&cursor&limit` | engineer | Its lines, in time order, and then in the order that they arrived |
| `GET /compare?before_from&before_to&after_from&after_to&factor&min_count&limit` | engineer | The templates that `appeared`, `vanished`, `surged` and `fell`. A surge is a share of traffic that's at least `factor` (2) times what it was. `fell` has those that would have surged with the periods swapped, so one late line doesn't hide a message that has stopped. Each needs `min_count` (1) lines |
| `GET /compare/values?before_from&before_to&after_from&after_to&factor&min_count&min_percent&template&limit` | engineer | The values that `appeared`, `vanished` and `surged` in the blanks of one `template`, or of all that have lines in both periods. A share is of the template's own lines. Each value needs `min_count` (20) lines and a share of `min_percent` (1) |
| `PUT` or `DELETE /templates/:id/pin` | maintainer | Pins the template, or takes the pin off |
| `POST /templates/:id/merge` | maintainer | Merges it `{"into": ID}`. With `"and_covered": true`, up to 5,000 others that the result covers are merged in too. `covered_left` says how many remain. If `:id` was already merged into some other template, the reply is 409 `already_merged` |
| `GET /healthz` | anyone | Says whether the server is ready |

A maintainer can also do all that an engineer can. Times are RFC 3339, and a period includes its start
but not its end. `limit` is 50 unless you ask for up to 200, and a page's `next` is the following `cursor`.
A page of very long templates may be shorter. Other replies can reach 315 MB, and one that the server
hasn't the memory for gets a 507 or a 500, so ask for fewer rows.

## Limits
A batch may have 1,000 lines and 1 MiB, and a line 64 KiB. The rest were measured on a four-core machine.
- *Speed.* A million lines with three IDs each took 38 seconds to ship if they were of 100 templates,
  110 if of 1,000, and 190 if of 10,000.
  - 22,000 lines that each name another file took 1.5 s, in a folder of 68 bytes or of 500.
  - Lines with no rare word get slower as their templates grow, even if those have been merged. 30,000 of
    a CSV log with ten short lists of words took 5 s, and 300,000 took 100 s. 5,000 of a message with 40
    true-or-false settings took 2 s, and 85,000 took 100 s.
- *Comparing values.* With a million lines in the two periods, it took 4 to 7 seconds while shipping went
  on, whether they were of one template or 10,000. It reads every line, and one that's too large gets
  an error and no rows. Ask again for shorter periods, or for one `template`.
  - It gets 503 or 504 after 30 seconds. Four million lines of 100 templates only just finished, and five
    million didn't. Comparisons share the cores, so of six at once, the slowest million took 19 seconds.
  - It gets 507 if one template's values need over 1 GiB, or about three quarters of `STET_MEMORY`. With
    five blanks, four million lines of one template fit, and five million didn't. A million of those
    need about 250 MB, and a million of a 680-byte JSON line about 650 MB.
- *Disk.* No line is ever deleted, so when the disk is full, new batches are refused.
- *Memory.* Every pattern stays in memory, even after a merge. With `STET_MEMORY` at 256 MB, batches got
  503 after 78,000 templates of 30 words.
- *A batch's CPU time.* One that needs over 10 s gets 422, and has to be sent in smaller parts. Other
  writers wait meanwhile. That can still happen with some 100,000 templates of one length that have no
  rare word. With lines of 100 words drawn at random from 10, where each made its own template, the 100th
  full batch took 9 s, and the 155th got it. With 30 such words, the 94th took 2 s. With 40 words that were
  each `1:ok` or `1:err`, the 57th took 3 s.
- *A batch's size.* One gets 413, and has to be split too, if its rows come to over 64 MiB. Those include
  all the common values of each template that it has a line for. A batch of 1,000 templates, each with
  20 blanks of 36-byte IDs, got it once each blank had 83 values.
- *A template's old IDs.* With 5,000 that had 200 lines each, 50 pages of its lines took 3 s. With 450,000,
  one page took 5 s, and so did merging it away. With 600,000, merging it away got 413, though others can
  still be merged into it.

Stop the server and back up `DATA` before an upgrade. This release opens an earlier one's data, but that
can't open this one's.

## What's checked
**Proved**
- *Lines.* Each line of a batch gets the next ID, and no other line is saved. Reading that ID, then or
  after any later changes, gives the line's own time and its exact text. No route changes or removes a
  saved line, or any version of a pattern.
- *Templates.* A line goes to the template whose pattern was the first ever to cover it, or to what
  that was merged into. So the same line always goes to the same template. That an earlier release's
  pattern covers just the lines that it did then is only tested.
- *Alarm words.* A line only widens a template that has the same alarm words in the same places, and the
  wider pattern still has just those. Finding the alarm words in a line, and keeping them out of the
  blanks that a template already has, are only tested. The proof goes by the alarm words that a template
  is known to have, and one from an earlier release may hold others.
- *Counts.* Each saved minute, hour and day, and each template's total, is the number of saved lines
  that belong in it.
- *`/compare`.* `lines_before` and `lines_after` are the number of lines whose timestamps are in each
  period. Each list is of just the templates that appeared, vanished, surged or fell and have `min_count` lines,
  with their true counts and a true `total`. It's in order of the move in share and then of ID, and is cut
  only at `limit`. A share that held steady or fell is never a surge, and one that held steady or rose is
  never in `fell`.
- *Doubling.* If every line is in one period twice as often as in the other, or any other whole number
  of times, `/compare` flags nothing, whatever was learned, pinned or merged meanwhile.
- *`/compare/values`.* These are proved of the step that judges one blank. Gathering the blank's values
  from the store, and putting what's found into the report's lists, are only tested.
  - Just the values that meet the rules are found, each once and with its true counts.
  - If every value is in one period twice as often as in the other, or any other whole number of times,
    none is found.
  - Nothing is found in a blank that only holds its own lines' dates, and a value that isn't a date is
    never left out as one. Which words are dates, and which day a line is on, are only tested.
- *Merges.* When one template is merged into another, the survivor gets its total, its count in every
  period, its ID and its old IDs. No third template's count or ID moves. The merge is refused just when
  the two differ in length, or it would widen or remove a pinned one, and then nothing changes.
  `and_covered` makes more such merges. That the route makes every merge that you ask for, and reports
  a refusal with the right error, is only tested.
- *Old IDs in a merge.* Without `and_covered`, a merge removes no template but the one whose own ID is in
  its path. A merge from an old ID is always refused, and changes nothing, unless both IDs already stand
  for one template. Then it's never refused.
- *IDs.* Every template ID that was given out leads to a template. Once two IDs stand for one template,
  they always will.
- *Pins.* While a template is pinned, no route changes its pattern or merges it away. Putting a pin on
  and taking it off are only tested.

**Where the proofs stop**
- They start from a request that has been read, and end at a reply that has yet to be written as JSON.
  The handlers' few lines in between are only tested, such as which period is "before". For lines, the
  proof is of `ship_and_read`, which makes the same calls as the two handlers.
- They're about calls that return. That a good request doesn't get a 500 is only tested. A batch or a
  merge can also be refused for its size or its CPU time, and then changes nothing (see Limits).
- Most start from a valid store (src/validity.stet and src/homes.stet). A new one is valid and every
  route keeps it so, but nothing checks the rows that another release saved.
- They take the toolchain's word for what its store does.

**Checked at every change,** which is refused if it fails
- Each new line adds 1 to its own template's minute, hour and day, and no other bucket moves.
- A template's total moves only by its own new lines and by the totals that are merged into it.
- Every old ID follows its template, which still covers the pattern that the ID had.
- Only a shipper adds lines, and only a maintainer pins or merges.

**Only tested**
- Where words begin and end, and which template a line widens or starts if none covers it.
- Speed. The scripts in test/ time long words, logs with no rare word, and listing after a large merge.
- A template's text, `first_seen` and `last_seen`, a line's `values`, and which templates `and_covered` takes.
- Finding the rows for a template's `counts` and `lines` routes, and paging.
- Common values and their `undercount`.
- For `/compare/values`: finding the templates and their lines in each period, a row's `example`, each
  list's order, `total` and cut, and that a report too large for the memory is refused. The refusal after
  30 seconds was only tried by hand.
- Who may read, retries, callers at the same time, and surviving crashes and disk faults.

src/histories.tests takes the server through random batches, pins, merges and restarts. It compares
the replies with those that src/model.tests works out from a plain list of what was shipped.

slow/million.stet plants four changes among a million lines, and fails unless `/compare/values` lists just
those within 30 s, while shipping goes on. slow/merged_lines.stet pages through a million lines of 5,000
merged templates. They're too slow for `stet test`, so after `stet build`, run each like this:

```sh
PROGRAM=tmp/main DATA=$(mktemp -d) PORT=8099 URL=http://127.0.0.1:8099 stet run slow/million.stet
```
