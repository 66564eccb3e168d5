# Notes

## Open questions
- Should a pinned template refuse to take in an older one with blanks (see "wrapped" below)? For now it
  takes one that it covers, as it always has. Its own pattern doesn't change, but it gets all the older
  template's lines, even later ones that have a wrapped alarm word in a blank.

## Rules that must always hold
1. Every line that I shipped comes back exactly as I sent it, however its template has changed since.
2. Every accepted line is counted once, at its own timestamp. A refused batch leaves no trace, and a
   batch that I retry under the same idempotency key isn't counted again.
3. A template that I pinned never grows more general.
4. A merge loses no count, and every template ID that I was ever given still works. The one exception is
   that an old ID can't be merged into another template than its survivor (rule 8).
5. A surge is a rise in a template's share of the traffic, and a fall is a drop in it, so doubling
   everything flags nothing. For that, the same line always goes to the same template.
6. Only shippers add lines, only engineers and maintainers read them, and only maintainers pin and merge.
7. A blank with at most 100 different values shows every one with its true count, and no blank's list
   is empty. Data from earlier releases is the exception (below).
8. A merge only removes the template whose own current ID I named, and those that I asked for by
   `and_covered`.
9. A value is judged against its own template's lines. If each of a template's lines comes twice as often
   in one period, or any other multiple, none of its values is flagged, whatever other traffic does.
10. Every count in a row of `/compare/values` is the true number of my lines, even after widening, merges
    and restarts, and no value that meets the rules is missed. A comparison that's too large to finish
    gets an error, and never a partial or estimated answer.
11. A blank that only ever holds its own line's date gives no row of `/compare/values`, whichever periods
    I compare.
12. Ignoring dates never changes whether a value that isn't a date is found, nor its counts or its example.

## Other rules
- Lines are kept forever, and so are patterns, even after a merge.
- There's one stream of logs. Every shipper feeds the same templates and the same traffic total, and every engineer can read every line.
- A shipper can't read lines, but the IDs on its receipts show how many there are, and whether its own fits a template that others' lines made.
- Words are separated by spaces, tabs, CR, LF and ``= , ; ( ) [ ] { } < > | ? & "``. `:` and `'` separate too, except inside a word.
- A line has at most 128 words. The 128th holds all the rest of the line, even its spacing.
- Only lines with the same number of words share a template, and only such templates can be merged.
- The separators between words don't affect matching, except by wrapping an alarm word (below), and a template shows those of its first line. Other marks are part of a word, so `full.` isn't `full`.
- A word with a digit is a blank from the start, shown as `<#>`. So statuses 200 and 500 share a template, and differ in its common values.
- Text without spaces, as in Chinese, is one word, so all such lines with a digit share `<#>`.
- A line stays with the first template that ever covered it, or with what that was merged into.
- A line that none covers widens the closest unpinned template, if that keeps two fixed words for each `<*>`. Otherwise it starts a new one. So a new short message in a long wrapper, such as JSON, can go into another's blanks, and then no report shows it.
- An alarm word, such as "error" or "failed", never goes in a blank unless a maintainer's merge put one there. src/alarms.stet lists them.
- One that's part of a longer word, as in `ERROR:root:mail`, `status:failed` or a colored `ERROR`, keeps lines apart too. The rest of that word may vary, and its blank is then shown as `<*:error>` or `<#:error>`. A part ends at anything but an ASCII letter, a digit or `'`, so `TimeoutError` has none.
- Templates from releases before that rule keep their lines, so their blanks still take a word such as `status:failed`. They no longer widen.
- A wrapped alarm word, which is one in single quotes or after an escape, counts as such a part. README.md lists the forms. In a longer quotation, a `'` that's followed by a letter or a digit is an apostrophe, so `'the error's cause'` has none.
- `can’t` is the alarm word `can't`, though as a whole word each spelling has its own template, as `Failed` and `failed` do.
- An older template, from before wrapped words and `can’t` were found, keeps every line that it took then, even through a merge. It still widens, but a blank that it gains takes no such word. If one of its fixed words has one, it no longer widens.
- Merging templates that differ in such parts makes one that takes any of them, in every blank. No line widens it after that.
- A maintainer can take a pin off again. Nothing else lifts it.
- A pinned template still takes the lines that it covers. It can't be merged away, and can only take in a template that it already covers.
- An old ID acts as its survivor in every read, in a pin, and as a merge's `into`.
- If a merge's two IDs already stand for one template, it gets 200, and only `and_covered` changes anything.
- Any other merge from an old ID gets 409 `already_merged`, which names the survivor, and changes nothing, even with `and_covered`. An unknown ID's 404 comes before that, and `pinned` and `different_lengths` come after.
- After a merge, reports on earlier periods show the merged template too.
- A line is counted at its own timestamp, however far in the past or the future.
- A period has to start and end on a whole minute, or on a whole `step` in UTC. A series has at most 20,000 steps. Two periods may overlap or differ in length.
- A template in `fell` has lines in both periods. `/compare/values` has no such list.
- "Appeared" and "vanished" look only at the two periods. So if a period has no traffic, `/compare` lists every template in the other that has `min_count` lines.
- `min_count` and `min_percent` are asked of the after period, or of the before period for what vanished or fell. They only leave rows out, of a list and its `total`. Verdicts and shares come from all the lines.
- Each list in a report starts with the share that moved the most. Moves are compared exactly, and equal ones go by template ID, then blank, then the value's byte order.
- `/compare/values` looks only at templates that have lines in both periods, and at their blanks as they stand now. So a word counts even if it was fixed, or under another template, when its line arrived.
- A row's `example` is the earliest line with that value in that blank, in the after period (before, if it vanished). Of equal timestamps, it's the lowest ID.
- A line's own date only leaves rows out. A date that's its own line's on only some lines is counted on all of them. It's listed if it meets the rules whether or not it's counted on the lines whose own date it is, and never as vanished while a line in the after period has it. Its list, counts and `example` come from all the lines that have it.
- A comparison of values gets 503 or 504 once it has run for 30 seconds, and 507 if it runs out of memory. There's no limit on its lines as such.
- A bad query's 400 comes before an unknown `template`'s 404.
- Past 100 different values, a blank lists from 1 to 100 that really occurred there. No count is 0, above the true one, or short by more than `undercount`, and a value that's left out occurred at most `undercount` times. `undercount` is at most 1/21 of the template's lines.
- A blank's commonest value comes first, and equal counts go in byte order.
- Counts that an earlier release lost don't come back, and `undercount` still allows for them. A list that it left empty stays so until its template gets another line.
- Among common values, one of over 200 bytes is tallied by its first 200 and "…". The line itself keeps all of it, and `/compare/values` uses all of it.
- The server won't start unless all three roles have tokens, and no token has two roles.
