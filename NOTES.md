# Notes

## Open questions
None.

## Rules that must always hold
1. An identifier is accepted exactly when its check digit matches. Changing one digit, or swapping
   two different adjacent digits, makes it fail. No two in an accepted log differ only in leading
   zeros.
2. No sample goes to two labs for destructive analyses, even if samples are traded, or the files
   change between mailings.
3. The labs are never asked to take more from a bottle than it held, however its rows spell it,
   within the rule below for comparing stations, casts and bottles.
4. No lab gets more samples than its capacity, or an analysis that it doesn't accept, even in a
   trade.
5. A mailed assignment keeps its lab and its number of mL until it's released.
6. A manifest lists all that is assigned to its lab and nothing else, and goes to that lab alone.
   Each volume is a number of mL. The manifests and the summary agree with what `plan` shows.
7. No request is dropped silently: it's assigned once, or reported with the reason. That reason
   never blames a request that is planned after it and hasn't been mailed.
8. One run reports every bad row of a file, once each and in order, or says that it stopped early.
   No plan is made, and nothing is mailed, from files that have a mistake.
9. A range row gives the plan and manifests that writing out the samples that it matches and doesn't
   skip, one to a row, would give. A bad row asks for nothing.
10. Until it's mailed, a `rest` is all that its bottle has left, and takes no water or room that a
    numbered request could have had.

## Other rules

### Reading the files
- Names of labs, analyses, investigators and columns match in any case, and so does `rest`.
- The header is the first row that isn't blank.
- If a file has a mistake, the files after it aren't checked until it's mended. Checking also stops
  at a misplaced or unclosed quote, a CR with no LF after it, and a missing or repeated column.
- A row with too few or too many cells gets that one message, with the line that it starts on, and
  none of its cells is used. If it also has a misplaced quote, the quote is reported instead.
- In any column, a quoted cell of several lines is a ditto mark if, apart from white space, it
  begins with a comma or a line break. Its row's first line is reported, even if the cell is never
  closed, or the row is otherwise blank.
- Only a whole cell is taken for a lab's name in an ignored column, and beside a `stations` column,
  the four range columns aren't ignored. A row is reported for its first such cell, and a column
  with no heading is named by its position, from 1.
- Volumes and depths have up to six decimal places.
- An investigator may ask for an analysis of a sample only once, so naming a sample that an earlier
  range asked for is a mistake. If two ask for the same one, both are done, and both take water.

### Identifiers and bottles
- In bottles.csv, an identifier's leading zeros are compared with those in its first row, even if
  that row is bad in another cell. Elsewhere they count, so `01010` doesn't find `1010`.
- For a mistyped `sample` or `except`, the message lists the one-digit corrections and says which
  are logged. It then names the logged samples that a swap would give, leftmost swap first.
- Comparing stations, casts, bottles and containers ignores case and any white space, except that
  digits with spaces between them stay separate numbers. It ignores a number's leading zeros, unless
  they come just after a digit and a point, and every final `.0` or `.00` after a digit, so `7.0.0`
  is `7`. A digit is 0 to 9.
- Rows for one bottle have to agree on its depth and volume. If there's a cast column, it can't be
  blank. A manifest spells a bottle as its first row does, and a container as its own row does.

### Ranges
- Spaces around a list's items and around `..` don't count, nor do empty items. So a `depths_m` of
  `;` means every depth.
- `all` means every station only when it's the list's one item. Beside others, it's a station's
  name.
- The ends of a span of stations are the same prefix, perhaps none, and a whole number of any size.
  They needn't be logged. `7.1..7.5` and `A3..` are malformed. So are a span of depths with no
  start, and `0...5`, which could end at 5 or at .5.
- A span that is malformed or runs backwards makes its row bad. A row with several faults is
  reported for the first.
- A skipped sample counts as one of two from a bottle. A sample in `except` doesn't, and a later row
  may ask for it.
- An unmet request is reported with its range's line number.

### Planning
- A request gets its whole volume or nothing.
- A sample that one lab destroys may also go to others for non-destructive analyses. Each lab gets
  its own portion, so every granted request counts against the bottle.
- A trade is tried if moving other samples makes no room. The request's sample leaves one lab, with
  all its requests there, for a lab that accepts those and the new one. Other samples are passed
  along one chain of labs in the same way, and the place that it left counts as free. A trade never
  divides another sample's requests between labs, or takes a sample out of two labs at once.
- A trade is tried in the request's own turn, so it gets water and room before a later request that
  needs no trade. A numbered request that is met stays met.
- `rest` requests are planned in the order of the file. Of several for one bottle, the first that
  has a lab gets it all. If making room for one opens a place for a numbered request that was unmet,
  that request gets the place and its water first.
- If an unmet request lacked both water and room, water is the reason. An earlier request that is
  met counts in its turn, even if it was met only when a place was freed. A lab that destroys the
  sample is named as in the finished plan, and if that lab could do the request too, the reason is
  that it had no room.
- A shortage names every mailed `rest` of its bottle, with its sample and lab. A mailed request
  counts as a `rest` there if requests.csv says `rest` today.
- The summary has the same mistakes and exit codes as `plan`. Its lines are in the order of their
  first requests, and spell the investigator as that request does and the analysis as analyses.csv
  does. Stations are in the order, and the spelling, of their first rows in bottles.csv.

### Mailing
- In the attachment, a station, cast or bottle could become a date if it has a digit, and a whole
  run of letters that is an English month's name or its first three or more letters, in any case. So
  `3-Sept` gets a `'`, and `A12` and `MARS2` don't. Nor does a container, analysis or investigator
  such as `MAR12`.
- If the relay can't be reached, nothing counts as mailed.
- Any 5xx reply to the login is a refusal for good, and a 4xx is an outage. Either way, no more labs
  are tried. The password is never printed.
- A mail that may not have arrived is sent again with the same revision, so a lab can get it twice.
- If the relay takes a mail but that can't be recorded, `send` says both and goes on to the other
  labs. It exits with 2, or with 4 if another mail may not have gone.
- A lab with no samples gets no mail, unless it had a manifest before. A lab that has been removed
  from labs.csv gets none.
- A new address or cruise name makes a new revision, and needs no `release`. So does a corrected
  detail in the log, or a change to just a `'`.
- A mailed `rest` may be rewritten as its number. A mailed number may be rewritten as `rest` only if
  it's just what the bottle's numbered requests leave.
- A released sample whose request is still in the files is assigned afresh, perhaps to the same lab.
  It may go to another before the first has its revision, since that lab has agreed already.
- A mailed.json that can't be read, lacks a field or has an impossible revision number stops `plan`,
  `summary`, `send` and `release`.
