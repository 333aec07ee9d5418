# Notes

## Open questions
None.

## Rules that must always hold
1. An identifier is accepted exactly when its check digit matches. Changing one digit, or swapping
   two different adjacent digits, makes it fail.
2. No sample goes to two labs for destructive analyses, even if the files change between mailings.
3. The labs are never asked to take more from a bottle than it held, however its rows spell it,
   within README.md's rule for comparing stations, casts and bottles.
4. No lab gets more samples than its capacity, or an analysis that it doesn't accept.
5. A manifest lists all that is assigned to its lab and nothing else, and goes to that lab alone.
6. No request is dropped silently: it's assigned once, or reported with the reason.
7. One run reports every bad row of a file, once each and in order, or says that it stopped early.
8. No plan is made, and nothing is mailed, from files that have a mistake.
9. Trading never overfills a lab, splits a sample's destructive analyses, or moves a mailed
   assignment.
10. A range row asks for every sample that it matches and doesn't skip, once, and for no other. A
    bad row asks for nothing.
11. A range row's plan and manifests are those that writing out its samples, one to a row, would
    give.
12. The summary's counts are the plan's.
13. A lab is always told a number of mL, and it's the one that `plan` shows.
14. Until it's mailed, a `rest` is all that its bottle has left, and takes no water or room that a
    numbered request could have had. From then on, it keeps its number.
15. Files that have no `rest` get the plans and mails that they did before there was one.
16. An accepted log never has two identifiers that differ only in leading zeros.
17. An unmet request is never blamed on one that is planned after it and hasn't been mailed.

## Other rules
- A sample is one labeled container, and several may be drawn from one bottle. A container's own
  size isn't known, so it isn't checked.
- A sample that one lab destroys may also go to others for non-destructive analyses. Each lab gets
  its own portion, so every granted request counts against the bottle.
- Names of labs, analyses, investigators and columns match in any case.
- In bottles.csv, an identifier's leading zeros are compared with those in its first row, even if
  that row is bad in another cell.
- In a station, cast, bottle or container, a digit is 0 to 9, and a space is any white space, such
  as a no-break one. Every final `.0` is ignored, so `7.0.0` is `7`.
- If a file has a mistake, the files after it aren't checked until it's mended.
- A row with too few or too many cells gets that one message, with the line that it starts on, and
  none of its cells is used. If it also has a misplaced quote, the quote is reported instead.
- A ditto mark is reported as one even if its cell is never closed, or its row is otherwise blank.
  Any white space after it counts as a space.
- A row with a lab's name in several ignored columns is reported for the first. A column with no
  heading is named by its position, from 1.
- The header is the first row that isn't blank.
- An investigator may ask for an analysis of a sample only once. If two ask for the same one, both
  are done, and both take water.
- A `depths_m` that has only empty items, such as `;`, is blank, and so means every depth.
- `all` means every station only when it's the list's one item. Beside others, it's a station's
  name.
- A span of stations has no limit on its numbers. Digits after a digit and a point are a fraction,
  so `7.1..7.5` is malformed. So are `A3..`, a span of depths with no start, and `0...5`, which
  could end at 5 or at .5.
- A sample in `except` isn't matched, so it doesn't count as one of two from a bottle, and a later
  row may ask for it.
- A range row with several faults is reported for the first.
- Beside a `stations` column, a lab's name in any of the four range columns isn't taken for a
  mistyped `lab` column.
- Each line of the summary spells its investigator as that line's own first request does, and its
  analysis as analyses.csv does.
- A trade is tried in the request's own turn, so it gets water and room before a later request that
  needs no trade.
- Of several `rest` requests for one bottle, the first that has a lab gets it all.
- Samples are moved and traded to make room for a `rest`, as for any request. If that opens a place
  for a numbered request that was unmet, it gets the place and its water first.
- For an unmet request's reason, an earlier request that is met counts even if it was passed over at
  first, and met only when a place was freed. A lab that destroys the sample is named as in the
  finished plan, and if that lab could do the request too, the reason is that it had no room.
- A shortage names every mailed `rest` of its bottle, with its lab. A mailed request counts as a
  `rest` if requests.csv says `rest` today.
- A mailed `rest` may be rewritten as its number. A mailed number may be rewritten as `rest` only if
  it's just what the bottle's numbered requests leave.
- A request gets its whole volume or nothing. Volumes and depths have up to six decimal places.
- Rows for one bottle have to agree on its depth and volume. If there's a cast column, it can't be
  blank.
- The whole plan becomes binding just before the first mail leaves, even for a lab whose own mail
  then fails. If the relay can't be reached, nothing does.
- A mailed.json that can't be read, lacks a field or has an impossible revision number stops `plan`,
  `summary`, `send` and `release`.
- Any 5xx reply to the login is a refusal for good, and a 4xx is an outage. Either way, no more labs
  are tried. The password is never printed.
- A mail that may not have arrived is sent again with the same revision, so a lab can get it twice.
- If the relay takes a mail but that can't be recorded, `send` says both and goes on to the other
  labs. It exits with 2, or with 4 if another mail may not have gone.
- A lab with no samples gets no mail, unless it had a manifest before. A lab that has been removed
  from labs.csv gets none.
- A new address or cruise name, or a corrected detail in the log, makes a new revision.
- A lab's address may change after it was mailed, with no `release`.
- A released sample may go to another lab before the first has its revision, since that lab has
  agreed already.
- A released sample whose request is still in the files is assigned afresh, perhaps to the same lab.
- In the attachment, a container, analysis or investigator such as MAR12 gets no '. A change to just
  a ' makes a new revision.
