# Cruise Sample Manifests

Splits a cruise's bottle samples among analysis labs, and emails each lab its manifest, as a table
and as a CSV attachment for a spreadsheet.

Build it with `stet build`, which writes tmp/main. Then:

    tmp/main label 101 102    # adds check digits: 1010 and 1029
    tmp/main check 1039       # rejects it, and lists the one-digit corrections
    tmp/main plan example     # shows who would get what, and why any request is unmet
    tmp/main summary example  # shows who is short, and at which stations
    tmp/main send example --cruise AT42 --from chief@ship.example --dry-run

To really send, leave out `--dry-run`, and set `SMTP` to the mail relay's `HOST:PORT`. If it needs a
login, set `SMTP_LOGIN` to `user:password@HOST`. TLS is required, unless the relay is on this
machine and you pass `--no-tls`. While any request is unmet, nothing is sent without `--partial`.

The exit code is 1 for a mistake in the data, 2 for a bad option, setting or file, 3 for unmet
requests, and 4 if a mail may not have gone. After a 4, run `send` again. If it says that the
relay refused the login, correct `SMTP_LOGIN` first.

## The cruise's folder

It has four comma-separated UTF-8 files, as in example/. Other columns are ignored, unless one
seems to be a mistyped `lab` column (see below).

| File | A row for each | Columns |
|-|-|-|
| analyses.csv | analysis | analysis, destructive (yes or no) |
| labs.csv | lab | lab, email, capacity (in samples), analyses (separated by `;`) |
| bottles.csv | sample | sample, station, cast (optional), bottle, depth_m, bottle_ml, container |
| requests.csv | analysis of a sample, or of a range (see below) | investigator, sample, analysis, volume_ml, lab (optional) |

A row needs as many cells as the header, even if its last ones are empty, and a cell that contains a
comma needs quotes around it. A row whose cells are all blank is skipped, however many it has.

One run reports every bad row of a file, with one limit. After a misplaced or unclosed quote, nobody
can tell where the row ends, so checking stops there, and the tool says that the rest of the file
wasn't checked. The same goes for a CR with no LF after it, and for a missing or repeated column.

Don't type `"` as a ditto mark, since it opens a quoted cell that runs on into the rows below. In
any column, a quoted cell of several lines is a misplaced quote if, apart from spaces, it begins
with a comma or a line break. Its row's first line is reported. Other notes of several lines are
fine, and that is the rule's limit: a mark with text after it, such as `" again`, looks like the
start of a note, and the rows down to a closing `"` are lost in it with no warning. A real note that
begins with a comma or a line break has to be reworded.

A sample's identifier is digits, of which the last is a Damm check digit. Labels that were made by
another scheme, such as Luhn's, won't pass. In bottles.csv, an identifier that differs from an
earlier row's only in leading zeros is a mistake, since a spreadsheet may have dropped them from one
copy of a label. Elsewhere they count, so a request for `01010` doesn't find `1010`.

For a mistyped `sample` or `except` in requests.csv, the message lists the one-digit corrections and
says which are logged. It then names any logged sample that swapping two adjacent digits would give,
leftmost swap first. Any of them may be the one that was meant, so look at the label.

Samples with the same station, cast and bottle share that bottle's `bottle_ml`, and manifests spell
it as its first row does. In comparing those three, the tool ignores:
- case
- spaces, except that digits with spaces between them stay separate numbers
- a number's leading zeros, unless they come just after a digit and a point
- a final `.0`, `.00` and so on, after a digit.

So `7` is `7.0`, and `A7` is `a 07`, but `7.1`, `7.01` and `7.10` are all different. Any other
difference, such as `A-7` for `A7`, makes another bottle, with its own water.

A request that names a lab goes there or nowhere. Labs are read only from a column headed `lab`. If
requests.csv has no such column, a row is bad when a whole cell in an ignored column is a lab's
name, in any case. To keep labs' names as notes, add a `lab` column, even an empty one.

Earlier requests come first, except those for the `rest` (see below). Each goes to a lab that has
its sample already, or else to the first that has room, and samples are moved between labs to make
room. Failing that, samples are traded. The request's sample leaves one lab, with all its requests
there, for a lab that accepts those and the new one. Other samples are passed along from lab to lab
in the same way, and the place that it left counts as free. A numbered request that is met stays
met, and a request that was mailed or names its lab never moves.

The search goes no further. It follows one chain of labs, and doesn't divide another sample's
requests between labs, or take a sample out of two labs at once. So when samples have several
requests each, it can still miss an arrangement that would meet more of them. Naming labs steers it.

An unmet request's reason, and its figure for water, describe its own turn. That counts everything
mailed, wherever its row is, and the met requests that were planned before it. So the finished plan
may leave less water than the reason says, or have a place at a lab that was full. If water and room
were both lacking, water is the reason.

## Asking for a range

If requests.csv has a `stations` column, it needs `depths_m`, `container` and `except` too. A row
then either names a `sample` and leaves those four blank, or leaves `sample` blank and fills
`stations`:

    investigator,sample,stations,depths_m,container,except,analysis,volume_ml,lab
    Okafor,1032,,,,,nutrients,100,Kiel
    Okafor,,all,,60 mL HDPE,,nutrients,50,
    Lindqvist,,3..12,0..200; 1000..,1 L glass,1029,DIC,500,

Lists are separated by `;`. Spaces around items and around `..` don't count, nor do empty items.
- `stations` is `all`, or a list of stations and spans, with all their casts. Stations are compared
  as in bottles.csv, and one listed alone must be logged. A span's ends are the same prefix, perhaps
  none, and a whole number, and needn't be logged. `A3..A12` covers `a 07`, but not `7`, `A7.5` or
  `A7b`.
- `depths_m` is a list such as `5; 10..200; 1000..`, with the ends included. Blank means every
  depth.
- `container` is one container's name, and is compared as stations are, so `60 mL HDPE` finds
  `60ml hdpe`. Manifests keep each sample's own spelling. Blank means any.
- `except` lists logged samples to leave out, such as a leaked or released one.

The row stands for one request for each sample that passes all four, in the order of bottles.csv. It
skips a sample if an earlier row has the same investigator and analysis for it, so put exceptions
and priorities first. Naming the sample in a later row is a repeat, and a mistake. An unmet request
is reported with its range's line number.

A range row is bad, and asks for nothing, if a span is malformed or runs backwards, if it's left
with no sample to ask for, or if `container` is blank and it matches two samples from one bottle,
skipped or not.

After a mailing, newly logged samples that match are new requests. An edit that takes a mailed
sample out of its range is refused, as removing its row would be.

## Taking the rest of a bottle

In requests.csv, `volume_ml` may be `rest`, in any case, for one sample or for a range. It asks for
what the sample's bottle has left after the numbered requests, those that give a number, wherever
they are in the file. If these three samples are from one 10,000 mL bottle, Reyes gets 9450 mL:

    investigator,sample,analysis,volume_ml,lab
    Reyes,1032,eDNA,rest,
    Okafor,1010,nutrients,50,
    Lindqvist,1029,DIC,500,

In a range row, such as `Reyes,,all,,carboy,,eDNA,rest,`, each sample gets its own bottle's figure.
`plan`, the mail and its attachment all give the number.

`rest` requests are planned after all the others, in the order of the file, so they get only the
room that the others leave. An unmet request takes no water, so its share is part of the rest. If
nothing is left, the `rest` is unmet.

Once it's mailed, a `rest` keeps its number, since the lab may have taken the water. A request that
you add for that bottle is then unmet, with a reason that names the `rest`'s sample, and water that
you free isn't added to it. To have it worked out again, `release` its sample.

## The summary

`summary` makes the same plan as `plan`, with the same mistakes and exit codes, and saves nothing.
It prints only a line for each investigator and analysis, in the order of their first requests:

    investigator  analysis   asked  met  short at
    Okafor        nutrients    888  888
    Lindqvist     DIC          888  850  36 (14); 37 (24)

`short at` has each station with unmet requests, and how many. Stations are in the order, and the
spelling, of their first rows in bottles.csv.

## The attachment

A cell that a spreadsheet would run as a formula or alter as a number, such as `007` or `1E5`,
begins with a `'`. So does a station, cast or bottle that could become a date: one that has a digit,
and a whole run of letters that is an English month's name or its first three or more letters, in
any case. `MAR12` and `3-Sept` get one, and `A12`, `St 8` and `MARS2` don't. Other languages'
months, as in `OKT3`, aren't protected.

## Changes after mailing

`send` keeps the plan in mailed.json, in the same folder. Don't delete or edit that file: it's what
stops a later run from giving a mailed sample to a second lab. You can add requests and send again,
and only the labs whose manifests changed get a revision. An edit that would undo a mailed
assignment is refused. Once the lab has agreed to leave a sample alone, take it back, edit the files
and send:

    tmp/main release example Kiel 1029    # with no samples named, it takes back all of Kiel's

The tool doesn't guard against these:
- If mailed.json is deleted, is left out of a copy of the folder, or has assignments edited out, a
  second lab can be told to destroy a sample.
- If two labs' addresses were mixed up and are then corrected, both mailboxes have been told to
  destroy the same samples, though each mail names its lab.
- If a lab's revision fails after a `release`, its last manifest still lists a sample that may have
  gone to another lab.

## What is proved, and what is tested

The rules below are proved for every input, apart from what each calls only tested. Two gaps apply
to them all:
- The proofs start from what was read from the files, and end at the plan and the manifests'
  entries. Reading the cells is only tested, and that includes telling which samples share a bottle.
  So are the exit codes, the wording of messages, and writing out the tables and the attachment,
  including that a mail prints the same number of mL as `plan`.
- They don't cover the old manifest that a lab holds between a `release` and its revision. With that
  counted, a sample can be at two labs, or a bottle overdrawn.

An assignment counts as mailed once `send` has saved it. That is just before the first mail leaves,
even if its own lab's mail then fails.
- **Identifiers.** One is valid exactly when its check digit matches. Changing one digit of a valid
  one, or swapping two different adjacent digits, makes it invalid. No two in an accepted log
  differ only in leading zeros. The suggested corrections are only tested.
- **Mistakes.** If a row is refused, or a file can't be read to its end, no plan is made and nothing
  is mailed. Which rows are refused is only tested.
- **Range rows.** One that is accepted adds one request for each sample that it matches and doesn't
  skip, in the order of the log and under the row's line number, and adds no other. One that is
  refused adds none. Finding the stations that a span covers, and telling which containers are the
  same, are only tested. So is that the plan and manifests are the same as with its samples written
  out.
- **Every plan.** A sample's destructive analyses are at one lab, the volumes assigned from a bottle
  add up to no more than it held, and no lab has more samples than its capacity. Each assignment
  joins a real request to a real lab that accepts its analysis. That the search meets the requests
  that it should, with or without a trade, is only tested.
- **The rest of a bottle.** A `rest` that is met gets more than 0 mL. A new one gets exactly what
  the plan's other assignments leave in its bottle, and a mailed one keeps its number. These are
  only tested: that numbered requests come first, for water and for room; that a `rest` counts as
  new until it's mailed; and that a mailed number can't be rewritten as a different `rest`.
- **Unmet requests.** `plan` and `send` report each request that has no lab once, with its line,
  analysis, sample and investigator. `send` does that before any mail, and then mails nothing
  without `--partial`. That the reason given is true of the request's own turn is only tested.
- **The summary.** Each line's numbers asked, met, and unmet at each station are those of the plan.
  It saves nothing, and reports success exactly when every request is met. Sorting the requests into
  lines, by investigator and analysis, is only tested. So is telling stations apart.
- **Mails.** A manifest's entries are exactly the requests assigned to its lab, each with its own
  sample and bottle, and the number of mL that the plan counts against that bottle. Every mail is
  made from one lab's manifest, and is addressed to that lab alone. If the relay doesn't take a mail
  that is due, `send` reports a failed mailing, even if the disk fails too. Which labs are due a
  mail is only tested.
- **From one mailing to the next.** Every later plan keeps a mailed assignment until it's released.
  So no second lab is told to destroy its sample, however the four files are edited. A lab here is a
  name in labs.csv, whatever its address. This depends on mailed.json. It's proved that `send` saves
  the whole plan there and drops nothing, and that the assignments read back unchanged. It's only
  tested that a mail waits for the save, and that the next run finds and accepts the file, through
  crashes, power cuts and two runs at once.
- **`release`** frees the named lab's assignments for the named samples, or all of that lab's if
  none is named, and no others. If the lab has nothing or lacks one of those samples, it's refused
  and frees nothing. That it otherwise goes through, given a sound record and disk, is only tested.
- **A dry run** neither sends a mail nor saves the record.

Checked on every run: the search for labs isn't proved. Each of its choices is checked against the
rules as it enters the plan, and a bad one would stop the program before anything is mailed. The
proofs don't rule out such a stop.

Besides the examples, tests draw histories of edits, sends, failed mails, releases and power cuts on
a small cruise, and compare the plans, summaries, refusals, mails and exit codes with a model of the
rules. Others draw sheets with notes and ditto marks, spellings of bottles and containers, mistyped
identifiers, labs' names in ignored columns, names that are nearly dates, range rows, which are
compared with their samples written out, and crowded cruises. In those, every trade is tried for
each unmet request, and its reason is compared with a plan that has no later requests. The
histories, the range rows and some crowded cruises have `rest` requests too.

A script mails a cruise of 60,000 samples and 120,000 requests to 40 labs, which takes a few seconds
each time, and checks what arrives. A second trades as many samples among 40 full labs. A third logs
in to a relay, and checks that the password is sent only through TLS, to a relay whose certificate
is trusted, and that only a login that is refused for good is reported as one. A fourth plans and
summarizes a thousand range rows on 120,000 samples, which takes about a second, or several if the
rows overlap heavily. Planning takes as long as it would for the samples written out, so a million
requests among 40 full labs take over half a minute. A fifth asks for the rest of 60,000 bottles
after 120,000 numbered requests. That takes about 4 seconds, or 10 to 20 if the labs are so full
that samples are traded again and again.
