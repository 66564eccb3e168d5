# Reviews

## 2027-01-07, of 44151c4
One bug, which is of speed. I found no lost line, wrong count, panic or way past a role.

### What I tried
All of it was on the built server, on four cores.
- 60 random histories of batches, pins, merges and kills, against a separate model of lines, paging, counts,
  common values and `/compare/values`. They had own dates and others, offsets, midnight, 1969 and a leap day.
- The years 0 and 9999, a leap second, empty lines, NUL, bad UTF-8, and bad IDs, cursors and thresholds.
- Each route as each role and as a stranger. One key sent by eight callers at once, by another shipper,
  with another body, and after a kill.
- 15 kills and stops under four retrying shippers, merges and reports. Each of 539,200 lines counted once.
- Each data file cut in half (it refuses to start, or loses no count), a second server on the same data, data
  behind a link, data from the first release, and a restart with the memory full.
- Both reports on 1.2 million lines of 10,000 templates while shipping went on (0.5 s and 6 s), and merges of 5,000.

I didn't try a full disk, or a comparison that runs past 30 seconds.

### Bug: 30,000 short CSV lines take over two minutes to ship, and merging doesn't mend it
**Input.** On a fresh server, ship 30,000 of these, such as
`10.0.0.7,POST,http,JP,chrome,android,enterprise,MISS,none,/checkout,de,200`. I sent batches of 1,000,
with the lines stamped 12:30 UTC on 2027-01-06 and on 2027-01-07 by turns.

```python
import random
r = random.Random(1)
columns = [c.split() for c in [
  "GET POST PUT DELETE", "http https", "US DE FR GB JP BR IN CA AU MX", "chrome firefox safari edge",
  "windows macos linux android ios", "free pro team enterprise", "HIT MISS BYPASS", "gzip br none",
  "/home /cart /search /item /login /help /checkout /account", "en de fr ja pt es"]]
def line(): return "10.0.0.7," + ",".join(r.choice(c) for c in columns) + ",200"
```

**The right answer** is seconds. It's 2 MB of an ordinary access log, and SPEC.md is about a million lines.
README.md gives 260 s for a million lines of 10,000 templates, which is 8 s for these. It warns of "long
templates from a tiny vocabulary", of 30 or 100 words, but these lines have 12, drawn from 49.

**What it did.**
- It took 131 s, and made 9,973 templates. The first batch took 0.1 s, the tenth 3.5 s and the last 7.1 s.
- I merged them all into one with `and_covered`, and restarted. A batch still took 4.5 to 5 s, and another
  shipper's single line waited as long behind it. If that merge is made after the first 50 lines, the
  next 30,000 take 1.2 s in all.
- One message with 40 settings, `flags a=true b=false …`, does it sooner. Its second batch took 8 s, with
  only 590 templates, and its third got 422 `over_cpu`.

### For the owner to decide
Each of these follows README.md or NOTES.md, but could hurt a user. Periods are the same hour on two days.
1. **A new message under 1% of its template's lines is in no report.** Before, 10,000 of
   `{"level":"info","service":"api","env":"prod","msg":"order was saved"}`. After, 9,901 of those and 99 with
   `disk is full`. Both reports are empty, even with `min_count=1`, and `min_percent` can't go below 1. It's
   the same for 99 of `status 500` among `status 200`. NOTES.md says that no report shows such a message at
   all, which is out of date: from 1% and 20 lines, `/compare/values` lists its words.
2. **Steady traffic of the CSV lines above floods `/compare`.** Nothing changed between the two days, yet 1,686
   templates appeared, 1,692 vanished and 1,631 surged.
3. **A date that gets stuck isn't reported.** 30 of `backup of 2027-01-06 done` on the 6th, and 30 more on the
   7th, give no row, though on the 7th it's no longer the line's own date. This is NOTES.md's open question.
4. **Timestamps such as `2027-01-07T12:30:00Z` can still bury a finding.** A job logs 30 lines on each minute,
   and 30 in the hour newly say `exhausted`. That came 61st, after 60 timestamps, and so was off the default list.
5. **A change past a line's 127th word can be missed.** 300 long traces that end in `SocketException at
   Db.java:N`, with N varying, became 300 with `OutOfMemoryError`. Both reports were empty.
6. **With 101 equally busy hosts, common values list just one.** After 9 lines from each, it's `host100`, with
   a count of 9 and an `undercount` of 9. That reads as if one host stood out.
7. **A shipper has to be able to split a batch.** With 1,000 templates of 20 IDs each, the 83rd batch got 413,
   and its halves were accepted. One byte that isn't UTF-8 gets the whole batch a 400, which names no line.
8. **One bad clock sets `last_seen` for good.** A line stamped in 9999 is accepted, and can't be removed.
