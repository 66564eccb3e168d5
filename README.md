# Log Pattern Counter

An HTTP service that learns templates from raw log lines, and reports which kinds of message are new,
surging or missing after a release. NOTES.md says how lines are clustered, and what's still open.

## Running it
Build it with `stet build`. Each role has a list of `name:token` pairs, separated by commas. Use long
random tokens in place of these.

```sh
export SHIPPER_TOKENS=web:[REDACTED]
export ENGINEER_TOKENS=ann:[REDACTED]
export MAINTAINER_TOKENS=bo:[REDACTED]
tmp/main
```

It listens on `HOST` and `PORT` (127.0.0.1:8080), and keeps its data in the folder `DATA` (data). From
another terminal, ship some lines, see what the noon release changed, and pin the new template:

```sh
curl 127.0.0.1:8080/lines -H 'Authorization: Bearer [REDACTED]' --json '{"lines": [
  {"at": "2027-01-06T11:10:00Z", "text": "user ann logged in from 10.0.0.1"},
  {"at": "2027-01-06T11:20:00Z", "text": "cache warmed in 35ms"},
  {"at": "2027-01-06T12:10:00Z", "text": "user bo logged in from 10.0.0.7"},
  {"at": "2027-01-06T12:20:00Z", "text": "query failed after 3 tries"}]}'

curl -G 127.0.0.1:8080/compare -H 'Authorization: Bearer [REDACTED]' \
  -d before_from=2027-01-06T11:00:00Z -d before_to=2027-01-06T12:00:00Z \
  -d after_from=2027-01-06T12:00:00Z -d after_to=2027-01-06T13:00:00Z

curl -X PUT 127.0.0.1:8080/templates/3/pin -H 'Authorization: Bearer [REDACTED]'
```

The report says that `query failed after <#> tries` appeared and `cache warmed in <#>` vanished. The
two logins are one template, `user <*> logged in from <#>`, whose share hasn't moved.

## Routes
| Route | Who | What it does |
|-|-|-|
| `POST /lines` | shipper | Saves a batch, and returns each line's `id` and `template`. Send an `Idempotency-Key`, and a retry within a day is safe |
| `GET /lines/:id` | engineer | The line's exact `text`, its `template`, and its `values` for that template's blanks |
| `GET /templates?cursor&limit` | engineer | The templates, oldest first |
| `GET /templates/:id` | engineer | A template's `text`, `count`, `first_seen`, `last_seen`, `pinned` and `old_ids` |
| `GET /templates/:id/values` | engineer | Up to 20 common values for each blank. A count may be short by up to `undercount` |
| `GET /templates/:id/counts?from&to&step` | engineer | Its count in each `minute` (the default), `hour` or `day` |
| `GET /templates/:id/lines?from&cursor&limit` | engineer | Its lines, in time order |
| `GET /compare?before_from&before_to&after_from&after_to&factor&limit` | engineer | What `appeared`, `vanished` and `surged`. A surge is a share of traffic that's at least `factor` (2) times what it was |
| `PUT` or `DELETE /templates/:id/pin` | maintainer | Pins the template, or takes the pin off |
| `POST /templates/:id/merge` | maintainer | Merges it `{"into": ID}`. With `"and_covered": true`, up to 5,000 others that the result covers are merged in too. `covered_left` says how many remain |
| `GET /healthz` | anyone | Says whether the server is ready |

A maintainer can also do all that an engineer can. Times are RFC 3339, and a period includes its start
but not its end. `limit` is 50 unless you ask for up to 200, and a page's `next` is the following `cursor`.

A batch may have 1,000 lines and 1 MiB, and a line 64 KiB. On a four-core machine, a million ordinary
lines took about 75 seconds to ship, and comparing them took 12 ms.

## What's checked
**Proved**
- Any text that's split into words and packed under a pattern is rebuilt byte for byte. It can be
  packed under any pattern that covers it, and a widened pattern covers both of those that it came from.
- No route changes or removes a saved line, or any version of a pattern.
- No route changes the pattern of a pinned template, or merges it away.
- A merge adds the source's total to the survivor's, and points the source's ID at the survivor.
- Given a template's counts and the two totals, it's reported as appeared, vanished or surged exactly
  when it should be. A share that held steady or fell is never a surge, and multiplying all the counts
  flags nothing.
- The days, hours and minutes that a period is cut into cover each of its minutes once, and no other.

**Checked at every change,** which is refused if it fails
- The template totals and the counts over time each add up to the number of lines.
- Every old ID leads to a template, which still covers the pattern that the ID had.

**Only tested**
- Choosing a line's template, and that the same line always goes to the same one.
- Saving a line with the right version, finding it again, and adding up the counts for a period or
  across merged IDs. These are compared with a plain list of what was shipped.
- Common values and their `undercount`, roles, retries, and surviving crashes and disk faults.
