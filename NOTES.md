# Notes

## Rules that must always hold
1. Every line that I shipped comes back exactly as I sent it, however its template has changed since.
2. Every accepted line is counted once, at its own timestamp, however far in the past or the future. A
   refused batch leaves no trace, and a batch that I retry under the same idempotency key isn't counted again.
3. A template that I pinned never grows more general.
4. A merge loses no count, and only removes the template whose own current ID I named, and those that I
   asked for by `and_covered`. Every template ID that I was ever given still works, except that an old ID
   can't be merged into another template than its survivor.
5. A surge is a rise in a template's share of the traffic, and a fall is a drop in it, so doubling
   everything flags nothing. For that, the same line always goes to the same template.
6. Only shippers add lines, only engineers and maintainers read them, and only maintainers pin and merge.
7. A blank with at most 100 different values shows every one with its true count, and no blank's list
   is empty. Data from earlier releases is the exception (below).
8. A value is judged against its own template's lines. If each of a template's lines comes twice as often
   in one period, or any other multiple, none of its values is flagged, whatever other traffic does.
9. Every count in a row of `/compare/values` is the true number of my lines, even after widening, merges
   and restarts, and no value that meets the rules is missed. A comparison that's too large to finish
   gets an error, and never a partial or estimated answer.
10. A blank that only ever holds its own line's date gives no row of `/compare/values`, whichever periods
    I compare. Ignoring dates never changes whether another value is found, nor its counts or its example.

## Other rules
### Callers
- There's one stream of logs. Every shipper feeds the same templates and the same traffic total, and every engineer can read every line.
- A shipper can't read lines, but the IDs on its receipts show how many there are, and whether its own fits a template that others' lines made.
- Each shipper has its own idempotency keys. Another batch under a key that it has used gets 409 `key_reused`.

### Words and templates
- Words are separated by spaces, tabs, CR, LF and ``= , ; ( ) [ ] { } < > | ? & "``. `:` and `'` separate too, except inside a word. Other marks are part of a word, so `full.` isn't `full`.
- Separators don't affect matching, except by wrapping an alarm word, and a template shows those of its first line.
- A line has at most 128 words. The 128th holds all the rest of the line, even its spacing.
- Only lines with the same number of words share a template, and only such templates can be merged.
- A word with a digit is a blank from the start, shown as `<#>`. So statuses 200 and 500 share a template, and differ in its common values. Text without spaces, as in Chinese, is one word, so all such lines with a digit share `<#>`.
- A line that no template has ever covered widens the closest unpinned one, if that keeps two fixed words for each `<*>`. Otherwise it starts a new one. So a new short message in a long wrapper, such as JSON, can go into another's blanks. `/compare` then doesn't show it, but `/compare/values` lists its words once they meet the thresholds.
- Lines with different alarm words share a template only if a maintainer's merge made it so. README.md lists the forms that are found.
  - As a whole word, an alarm word is a fixed word, and each spelling has its own template, as `Failed` and `failed` do, or `can't` and `can’t`.
  - As a part of a longer word, or wrapped in quotes or escapes, it lets the rest of that word vary, and the blank is shown as `<*:error>` or `<#:error>`. A part ends at anything but an ASCII letter, a digit or `'`. In a longer quotation, a `'` that's followed by a letter or a digit is an apostrophe, so `'the error's cause'` has no alarm word.
  - Merging templates that differ in such parts makes one that takes any of them, in every blank. No line widens it after that.

### Pins and merges
- A pinned template still takes the lines that it covers, and only a maintainer's taking the pin off lifts it. It can't be merged away, and can only take in a template that it already covers. That may be one from an earlier release. It then gets all of that one's lines, even later ones with a wrapped alarm word in a blank, since a maintainer asked for the merge.
- An old ID acts as its survivor in every read, in a pin, and as a merge's `into`. If a merge's two IDs already stand for one template, it gets 200, and only `and_covered` changes anything. Any other merge from an old ID gets 409 `already_merged`, which names the survivor, and changes nothing, even with `and_covered`. An unknown ID's 404 comes before that, and `pinned` and `different_lengths` come after.
- After a merge, reports on earlier periods show the merged template too.

### Reports
- A period has to start and end on a whole minute, or on a whole `step` in UTC. A series has at most 20,000 steps. Two periods may overlap or differ in length.
- "Appeared" and "vanished" look only at the two periods. So if a period has no traffic, `/compare` lists every template in the other that has `min_count` lines. What surged or fell has lines in both.
- `min_count` and `min_percent` are asked of the after period, or of the before period for what vanished or fell. They only leave rows out, of a list and its `total`. Verdicts and shares come from all the lines.
- Each list in a report starts with the share that moved the most. Moves are compared exactly, and equal ones go by template ID, then blank, then the value's byte order.
- `/compare/values` looks at a template's blanks as they stand now. So a word counts even if it was fixed, or under another template, when its line arrived.
- A row's `example` is the earliest line with that value in that blank, in the after period (before, if it vanished). Of equal timestamps, it's the lowest ID.
- A date that's its own line's on only some lines is listed if it meets the rules both with and without those lines, and never as vanished while a line in the after period has it. Its list, counts and `example` come from all the lines that have it.
- A bad query's 400 comes before an unknown `template`'s 404.

### Common values
- A blank's commonest value comes first, and equal counts go in byte order.
- Past 100 different values, a blank lists from 1 to 100 that really occurred there. No count is 0, above the true one, or short by more than `undercount`, and a value that's left out occurred at most `undercount` times. `undercount` is at most 1/21 of the template's lines.
- A value of over 200 bytes is tallied by its first 200 and "…". The line itself keeps all of it, and `/compare/values` uses all of it.

### Data from earlier releases
- A template keeps every line that it took under the release that saved it, even through a merge.
  - If that release found no alarm words inside longer words, its blanks still take a word such as `status:failed`, and it no longer widens.
  - If that release found those, but not wrapped ones or `can’t`, its blanks still take the latter two. It still widens, unless one of its fixed words has one, but a blank that it gains takes neither.
- Counts of common values that an earlier release lost don't come back, and `undercount` still allows for them. A list that it left empty stays so until its template gets another line.
