# Reviews

## 2027-01-07, of 44151c4
One bug, which is of speed. I found no lost line, wrong count, panic or way past a role.

### What I tried
All of it was on the built server, on four cores.
- 60 random histories of batches, pins, merges and kills, against a separate model of lines, paging, counts,
  common values and `/compare/values`. They had own dates and others, offsets, midnight, 1969 and a leap day.
- The years 0 and 9999, a leap second, empty lines, NUL, bad UTF-8, and bad IDs, cursors and thresholds.
- Each route as each role and as a stranger. One key sent by eight callers at once, by another shipper,
  with another body, and after a kill.
- 15 kills and stops under four retrying shippers, merges and reports. Each of 539,200 lines counted once.
- Each data file cut in half (it refuses to start, or loses no count), a second server on the same data, data
  behind a link, data from the first release, and a restart with the memory full.
- Both reports on 1.2 million lines of 10,000 templates while shipping went on (0.5 s and 6 s), and merges of 5,000.

I didn't try a full disk, or a comparison that runs past 30 seconds.

### Bug: 30,000 short CSV lines take over two minutes to ship, and merging doesn't mend it
**Input.** On a fresh server, ship 30,000 of these, such as
`10.0.0.7,POST,http,JP,chrome,android,enterprise,MISS,none,/checkout,de,200`. I sent batches of 1,000,
with the lines stamped 12:30 UTC on 2027-01-06 and on 2027-01-07 by turns.

```python
import random
r = random.Random(1)
columns = [c.split() for c in [
  "GET POST PUT DELETE", "http https", "US DE FR GB JP BR IN CA AU MX", "chrome firefox safari edge",
  "windows macos linux android ios", "free pro team enterprise", "HIT MISS BYPASS", "gzip br none",
  "/home /cart /search /item /login /help /checkout /account", "en de fr ja pt es"]]
def line(): return "10.0.0.7," + ",".join(r.choice(c) for c in columns) + ",200"
```

**The right answer** is seconds. It's 2 MB of an ordinary access log, and SPEC.md is about a million lines.
README.md gives 260 s for a million lines of 10,000 templates, which is 8 s for these. It warns of "long
templates from a tiny vocabulary", of 30 or 100 words, but these lines have 12, drawn from 49.

**What it did.**
- It took 131 s, and made 9,973 templates. The first batch took 0.1 s, the tenth 3.5 s and the last 7.1 s.
- I merged them all into one with `and_covered`, and restarted. A batch still took 4.5 to 5 s, and another
  shipper's single line waited as long behind it. If that merge is made after the first 50 lines, the
  next 30,000 take 1.2 s in all.
- One message with 40 settings, `flags a=true b=false …`, does it sooner. Its second batch took 8 s, with
  only 590 templates, and its third got 422 `over_cpu`.

### For the owner to decide
Each of these follows README.md or NOTES.md, but could hurt a user. Periods are the same hour on two days.
1. **A new message under 1% of its template's lines is in no report.** Before, 10,000 of
   `{"level":"info","service":"api","env":"prod","msg":"order was saved"}`. After, 9,901 of those and 99 with
   `disk is full`. Both reports are empty, even with `min_count=1`, and `min_percent` can't go below 1. It's
   the same for 99 of `status 500` among `status 200`. NOTES.md says that no report shows such a message at
   all, which is out of date: from 1% and 20 lines, `/compare/values` lists its words.
2. **Steady traffic of the CSV lines above floods `/compare`.** Nothing changed between the two days, yet 1,686
   templates appeared, 1,692 vanished and 1,631 surged.
3. **A date that gets stuck isn't reported.** 30 of `backup of 2027-01-06 done` on the 6th, and 30 more on the
   7th, give no row, though on the 7th it's no longer the line's own date. This is NOTES.md's open question.
4. **Timestamps such as `2027-01-07T12:30:00Z` can still bury a finding.** A job logs 30 lines on each minute,
   and 30 in the hour newly say `exhausted`. That came 61st, after 60 timestamps, and so was off the default list.
5. **A change past a line's 127th word can be missed.** 300 long traces that end in `SocketException at
   Db.java:N`, with N varying, became 300 with `OutOfMemoryError`. Both reports were empty.
6. **With 101 equally busy hosts, common values list just one.** After 9 lines from each, it's `host100`, with
   a count of 9 and an `undercount` of 9. That reads as if one host stood out.
7. **A shipper has to be able to split a batch.** With 1,000 templates of 20 IDs each, the 83rd batch got 413,
   and its halves were accepted. One byte that isn't UTF-8 gets the whole batch a 400, which names no line.
8. **One bad clock sets `last_seen` for good.** A line stamped in 9999 is accepted, and can't be removed.

## 2027-01-07, of 217ebf2
A second look at the same code, where the review above didn't go. Three bugs: one hides errors from both
reports, and two are of speed. I found no lost line, wrong count, panic or way past a role.

### What I tried
All of it was on the built server, on four cores.
- Alarm words as real logs write them: quoted, colored by gcc and `tput`, and escaped by rsyslog and in JSON.
- Writes that fail, by three limits on the size of the server's files. Batches got 507, reads went on, and once
  the limit was lifted, each retry counted once, even after a kill. I didn't fill a real disk.
- 20 comparisons of 7 million lines at once, while shipping. Each got 429, or 503 or 504 at 30 seconds, with no
  rows, and no batch was refused. Twelve smaller ones at once, with `STET_MEMORY` at 512 MB, all finished.
- `/compare` on periods that start mid-hour, under up to eight shippers. Lines and counts of a template with
  4,999 old IDs, under four. `and_covered` on 5,000 templates with 20 full blanks each (under 2 s).
- Data from 0553f84 and 54a58bd, with merges, pins and idempotency keys, and going back to those releases.
- A retry after a change of token, odd keys, a cursor across a restart, repeated JSON and query names, gzip, half
  a surrogate pair, odd timestamps, and copying `DATA` while shipping.

### Bug 1: an alarm word in single quotes, or after `\t` or gcc's color, goes in a blank, and no report shows it
**Input.** Each case is on a fresh server. Before is 12:00 to 13:00 UTC on 2027-01-06, and after is that hour on the 7th.

a. Ship 10,000 of `Job state changed to 'done'.` in each period, and then 50 of `Job state changed to 'failed'.`
   in the after period. Note the full stop.

b. A tab-separated log, as Docker wraps it, so each `\t` is a backslash and a `t`. Ship 1,000 with `INFO` before,
   and 1,000 with `ERROR` after, each with a different time in its text:
   `{"log":"2027-01-07T12:30:00.005Z\tERROR\tpayment request finished\n","stream":"stderr"}`

c. As in (a), with `make step ended with ␛[01;36m␛[Knote: ␛[m␛[Ksee log`, and then
   `make step ended with ␛[01;31m␛[Kerror: ␛[m␛[Ksee log`. `␛` is the escape byte, and that's how gcc colors `error`.

**The right answer** is that `/compare` lists the bad lines as a template that appeared. NOTES.md says that an
alarm word never goes in a blank, and that one inside a longer word, or colored, keeps lines apart too. Its rule
for where a part ends does explain these cases, but no owner would want them. The program gets it right for
`failed.`, `"failed".`, `'failed'` with no full stop, real tabs, and `␛[31mERROR`.

**What it did.** Each case made one template for good news and bad: `Job state changed to '<*>` in (a), and
`{"log":"<#> request finished\n","stream":"stderr"}` in (b). Both reports were empty, even with `min_count=1`.
In (b), that's with every line having turned into an error. `can’t` with a curly apostrophe is hidden as in (a).

### Bug 2: lines that name files in one deep folder take minutes to ship, and then get 422
**Input.** On a fresh server, ship batches of 1,000 of these two-word lines.

```python
import random, string
r = random.Random(1)
folder = "/srv/storage/production/customer-uploads/documents/invoices/archive/"
def line(): return "deleted " + folder + "".join(r.choices(string.ascii_lowercase, k=8)) + ".pdf"
```

**The right answer** is about a second for 22,000 lines, which is what they take (1.1 s) if the folder is
`/srv/archive/`. Either way each line makes its own template. README.md says that a 422 takes many long
templates from a tiny vocabulary, but these have two words, and no file's name comes twice.

**What it did.**
- The first batch took 0.1 s, and each was slower than the last. In one run the 16th got 422 `over_cpu`, after
  64 s in all, and in another the 23rd did, after 114 s. Another shipper's single line waited 9 s behind a batch.
- I merged them all into `deleted <*>` with `and_covered`, and restarted. A batch still took 5 to 6 s.
- It depends on the folder's length. Eight batches took 0.3 s with its first 60 bytes, and 11.8 s with its first 64.

### Bug 3: after one `and_covered` merge, listing two minutes of a template's lines takes over two minutes
**Input.** Make 5,000 names, each of four random six-letter words. For each of 200 minutes from 10:00, ship
`NAME took 5` once for every name, which is a million lines. Merge template 2 into 1 with `and_covered`. Then read
50 pages of `/templates/1/lines?limit=200`, starting with `from` at 10:01, and following `next`.

**The right answer** is a second or two. If the same merge is made after the first minute's lines, the template has
the same lines and the same 4,999 old IDs, and those pages take 1.4 s. README.md's Limits gives 5 s as the time
to list the lines of a template with 450,000 old IDs, which is 90 times as many.

**What it did.** The 10,000 lines were right, but took 149 s, or 3 s a page. Another run took 110 s.

### For the owner to decide
Each of these follows the documents, or isn't in them, but could hurt a user.
1. **One late line hides a missing message.** `order was saved` was 3,000 of 10,000 lines before. After, it came
   once, in the period's first second, and then stopped. `/compare` was empty, since no list is for a share that fell.
2. **A message that's already over half of the traffic can't surge at the default `factor`.** `query failed again`
   went from 60 of 100 lines to 60,000 of 60,040, and all three lists were empty.
3. **A copy of `DATA` that's made while shipping goes on may not open.** README.md says to back it up, but not to
   stop the server first. Of eight copies by `cp -a`, which reported no error, the server refused to start on four.
4. **Unknown names in a query are ignored.** `mincount=3` gets 200, with no word that it wasn't used. On a
   template's `lines`, `to=…` gets lines from past that time, though its `counts` route takes `from` and `to`.
