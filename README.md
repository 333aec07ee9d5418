# Cruise Sample Manifests

This command is for the chief scientist of an oceanographic cruise, who has to decide which shore
lab gets which water samples. It reads the bottle log, the labs' details and the investigators'
requests, and chooses a lab for each request. It then emails each lab its manifest, as a table and
as an attachment for a spreadsheet. No sample goes to two labs for destructive analyses, no bottle
is overdrawn, and no lab gets more samples than it can take.

## From the four files to the mails

Build the program with `stet build`, which writes tmp/main. A cruise is a folder of four CSV files,
such as example/. They list the analyses, the labs, the samples and the requests. A sample is one
labeled container, and several may be drawn from one bottle, as 1010 and 1029 were.

    $ cat example/analyses.csv
    analysis,destructive
    nutrients,yes
    DIC,yes
    salinity,no
    $ cat example/labs.csv
    lab,email,capacity,analyses
    Bergen,samples@bergen.example,3,nutrients;salinity
    Kiel,samples@kiel.example,2,DIC;nutrients
    $ cat example/bottles.csv
    sample,station,cast,bottle,depth_m,bottle_ml,container
    1010,7,1,1,1500,10000,60 mL HDPE
    1029,7,1,1,1500,10000,1 L glass
    1032,7,1,2,10.5,10000,250 mL glass
    1041,8,1,1,200,10000,1 L glass
    $ cat example/requests.csv
    investigator,sample,analysis,volume_ml,lab
    Okafor,1010,nutrients,50,
    Okafor,1029,nutrients,50,
    Lindqvist,1029,DIC,500,
    Tanaka,1032,salinity,200,
    Lindqvist,1041,DIC,500,Kiel

`plan` shows who would get what, and gives the reason for any request that is unmet. Both analyses
of 1029 are destructive, so they go to one lab.

    $ tmp/main plan example
    sample  analysis    mL  investigator  lab
    1010    nutrients   50  Okafor        Bergen
    1029    nutrients   50  Okafor        Kiel
    1029    DIC        500  Lindqvist     Kiel
    1032    salinity   200  Tanaka        Bergen
    1041    DIC        500  Lindqvist     Kiel

    lab     samples  capacity
    Bergen        2         3
    Kiel          2         2

`send` mails the manifests. With `--dry-run` it only prints them, and Bergen's comes first:

    $ tmp/main send example --cruise AT42 --from chief@ship.example --dry-run | sed -n 1,11p
    would send revision 1 to Bergen <samples@bergen.example>, with 2 samples
    Subject: Cruise AT42: sample manifest for Bergen

    This is the sample manifest for Bergen, from cruise AT42.

    You are assigned 2 samples, for 2 analyses. Please do only what is listed,
    and take no more than the volume given. The same table is attached.

    sample  station  cast  bottle  depth_m  container     analysis   destructive  volume_ml  investigator
    1010    7        1     1          1500  60 mL HDPE    nutrients  yes                 50  Okafor
    1032    7        1     2          10.5  250 mL glass  salinity   no                 200  Tanaka

To really send, leave out `--dry-run`, and set `SMTP` to your mail relay's `HOST:PORT`. If it needs
a login, set `SMTP_LOGIN` to `user:password@HOST`. TLS is required, unless the relay is on this
machine and you pass `--no-tls`. While any request is unmet, nothing is sent without `--partial`.

The exit code is 1 for a mistake in the data, 2 for a bad option, setting or file, 3 for unmet
requests, and 4 if a mail may not have gone. After a 4, run `send` again. If it says that the relay
refused the login, correct `SMTP_LOGIN` first.

### Changes after mailing

`send` keeps the plan in mailed.json, in the cruise's folder. Don't delete or edit that file, since
it stops a later run from giving a mailed sample to a second lab. You can add requests and send
again, and only the labs whose manifests changed get a revision.

An edit that would undo a mailed assignment is refused. Once the lab has agreed to leave a sample
alone, take it back with `release FOLDER LAB SAMPLE...`, edit the files and send again. With no
samples named, it takes back all of that lab's. It works only after a real `send`.

### The other commands

`summary` makes the same plan, and counts it for each investigator and analysis. `short at` lists
the stations with unmet requests and how many, as in `36 (14); 37 (24)`. `label` adds a check digit
to a number, and `check` tests an identifier.

    $ tmp/main summary example
    investigator  analysis   asked  met  short at
    Okafor        nutrients      2    2
    Lindqvist     DIC            2    2
    Tanaka        salinity       1    1
    $ tmp/main label 101
    1010
    $ tmp/main check 1039
    1039 has the wrong check digit; one-digit corrections: 8039 1939 1029 1032

## The rules

### The files

The files are comma-separated UTF-8, with the columns shown above. `cast` and `lab` are optional,
and other columns are ignored. A lab's `capacity` counts samples. A row needs as many cells as the
header, unless they're all blank, and a cell that contains a comma needs quotes around it. Don't
type `"` as a ditto mark, since it opens a quoted cell that runs on into the rows below.

One run reports every bad row of a file, or says that it stopped early, as it has to after a
misplaced quote or a missing column.

An identifier is digits, of which the last is a Damm check digit, so labels from another scheme,
such as Luhn's, won't pass. A mistyped one in requests.csv is told the logged samples that one wrong
digit or one swap would explain. Look at the label to see which was meant. The log may not have two
identifiers that differ only in leading zeros, since a spreadsheet may have dropped them.

Samples with the same station, cast and bottle share that bottle's `bottle_ml`. Case, most spaces,
leading zeros and a final `.0` don't count in those three. So `7` is `7.0`, and `A7` is `a 07`, but
`7.1`, `7.01` and `7.10` are all different.

### Choosing labs

A request that names a lab goes there or nowhere. If requests.csv has no `lab` column, a lab's name
in an ignored column is a mistake. To keep labs' names as notes, add an empty `lab` column.

Earlier requests come first, except those for the `rest`. Each goes to a lab that has its sample
already, or else to the first that has room. Samples are moved and traded between labs to make room,
but a request that was mailed or names its lab never moves.

An unmet request's reason describes its own turn, which counts everything mailed and the met
requests that were planned before it. So the finished plan may leave less water than the reason
says, or have a place at a lab that was full.

### Asking for a range

If requests.csv has a `stations` column, it needs `depths_m`, `container` and `except` too. A row
then either names a `sample` and leaves those four blank, or leaves `sample` blank and fills
`stations`. Lists are separated by `;`.

    investigator,sample,stations,depths_m,container,except,analysis,volume_ml,lab
    Okafor,1032,,,,,nutrients,100,Kiel
    Okafor,,all,,60 mL HDPE,,nutrients,50,
    Lindqvist,,3..12,0..200; 1000..,1 L glass,1029,DIC,500,

- `stations` is `all`, or a list of logged stations and spans, with all their casts. The span
  `A3..A12` covers `a 07`, but not `7`, `A7.5` or `A7b`.
- `depths_m` is a list such as `5; 10..200; 1000..`, with the ends included. Blank means any depth.
- `container` is one container's name, and is compared as stations are. Blank means any container.
- `except` lists logged samples to leave out, such as a leaked or released one.

The row stands for one request for each sample that passes all four, in the order of the log. It
skips a sample if an earlier row has the same investigator and analysis for it, so put exceptions
and priorities first. The row is bad if that leaves no sample, or if `container` is blank and it
matches two samples from one bottle. After a mailing, newly logged samples that match are new
requests.

### Taking the rest of a bottle

A `volume_ml` of `rest` asks for what the sample's bottle has left after the numbered requests,
which are those that give a number. If those take 550 mL of 10,000, the plan and the mail both say
9450 mL. In a range row, each sample gets the rest of its own bottle.

These requests are planned after all the others, so they get only the room that the others leave. An
unmet request takes no water, so its share is part of the rest. If nothing is left, the `rest` is
unmet.

Once it's mailed, a `rest` keeps its number, since the lab may have taken the water. A request that
you add for that bottle is then unmet, and water that you free isn't added to the `rest`. To have it
worked out again, `release` its sample.

### The attachment

A cell that a spreadsheet would run as a formula or alter as a number, such as `007` or `1E5`,
begins with a `'`. So does a station, cast or bottle that could become a date, such as `MAR12`.

## What is proved, and what is only tested

The rules below are proved for every input, apart from what each calls only tested. Two gaps apply
to them all:
- The proofs start from what was read from the files, and end at the plan and the manifests'
  entries. Reading the cells is only tested, and that includes telling which samples share a bottle.
  So are the exit codes, the wording of messages, and writing out the tables and the attachment,
  including that a mail prints the same number of mL as `plan`.
- They don't cover the old manifest that a lab holds between a `release` and its revision. With that
  counted, a sample can be at two labs, or a bottle overdrawn.

An assignment counts as mailed once `send` has saved it. That is just before the first mail leaves,
even if its own lab's mail then fails.
- **Identifiers.** One is valid exactly when its check digit matches. Changing one digit of a valid
  one, or swapping two different adjacent digits, makes it invalid. No two in an accepted log
  differ only in leading zeros. The suggested corrections are only tested.
- **Mistakes.** If a row is refused, or a file can't be read to its end, no plan is made and nothing
  is mailed. Which rows are refused is only tested.
- **Range rows.** One that is accepted adds one request for each sample that it matches and doesn't
  skip, in the order of the log and under the row's line number, and adds no other. One that is
  refused adds none. Finding the stations that a span covers, and telling which containers are the
  same, are only tested. So is that the plan and manifests are the same as with its samples written
  out.
- **Every plan.** A sample's destructive analyses are at one lab, the volumes assigned from a bottle
  add up to no more than it held, and no lab has more samples than its capacity. Each assignment
  joins a real request to a real lab that accepts its analysis. That the search meets the requests
  that it should, with or without a trade, is only tested.
- **The rest of a bottle.** A `rest` that is met gets more than 0 mL. A new one gets exactly what
  the plan's other assignments leave in its bottle, and a mailed one keeps its number. These are
  only tested: that numbered requests come first, for water and for room; that a `rest` counts as
  new until it's mailed; and that a mailed number can't be rewritten as a different `rest`.
- **Unmet requests.** `plan` and `send` report each request that has no lab once, with its line,
  analysis, sample and investigator. `send` does that before any mail, and then mails nothing
  without `--partial`. That the reason given is true of the request's own turn is only tested.
- **The summary.** Each line's numbers asked, met, and unmet at each station are those of the plan.
  It saves nothing, and reports success exactly when every request is met. Sorting the requests into
  lines, by investigator and analysis, is only tested. So is telling stations apart.
- **Mails.** A manifest's entries are exactly the requests assigned to its lab, each with its own
  sample and bottle, and the number of mL that the plan counts against that bottle. Every mail is
  made from one lab's manifest, and is addressed to that lab alone. If the relay doesn't take a mail
  that is due, `send` reports a failed mailing, even if the disk fails too. Which labs are due a
  mail is only tested.
- **From one mailing to the next.** Every later plan keeps a mailed assignment until it's released.
  So no second lab is told to destroy its sample, however the four files are edited. A lab here is a
  name in labs.csv, whatever its address. This depends on mailed.json. It's proved that `send` saves
  the whole plan there and drops nothing, and that the assignments read back unchanged. It's only
  tested that a mail waits for the save, and that the next run finds and accepts the file, through
  crashes, power cuts and two runs at once.
- **`release`** frees the named lab's assignments for the named samples, or all of that lab's if
  none is named, and no others. If the lab has nothing or lacks one of those samples, it's refused
  and frees nothing. That it otherwise goes through, given a sound record and disk, is only tested.
- **A dry run** neither sends a mail nor saves the record.

Checked on every run: the search for labs isn't proved. Each of its choices is checked against the
rules as it enters the plan, and a bad one would stop the program before anything is mailed. The
proofs don't rule out such a stop.

The tests run examples, and compare drawn cruises and drawn histories of mailings with a model of
the rules. Scripts try the built program on large cruises, on a relay that needs a login, and on the
commands shown above. `stet test --thorough --scripts` runs them all.

## Known limits

Some mistakes in the files aren't noticed:
- A mistyped `cast` heading is ignored, so casts are blank and two casts' bottles can be joined. A
  mistyped lab under a mistyped `lab` heading is ignored too, so its request can go to any lab.
- A bottle that is spelled in two ways that count as different, such as at stations `A7` and `A-7`,
  is taken for two bottles, each with its own water.
- A ditto mark with text after it, such as `" again`, looks like the start of a note, and the rows
  down to a closing `"` are lost in it. A real note of several lines is taken for a ditto mark if it
  begins with a comma or a line break, and has to be reworded.
- A container's size isn't checked, even for a `rest`. Nothing says when a corrected `bottle_ml`
  leaves a mailed `rest` too small.

Two labs can be told to destroy one sample in these cases:
- mailed.json is deleted, is left out of a copy of the folder, or has assignments edited out.
- Two labs' addresses were mixed up and are then corrected. Both mailboxes have then had the same
  samples, though each mail names its lab.
- A lab's revision fails after a `release`, so its last manifest still lists the sample.

These limits apply as well:
- When samples have several requests each, the search can miss an arrangement that would meet more
  of them. Naming labs steers it.
- The attachment can put a `'` inside a cell, as in `cryovial,'-80C`. Months in other languages than
  English, as in `OKT3`, aren't protected from becoming dates.
- If one of the four files is a link out of the folder, it's refused. If mailed.json is a link to
  nowhere within the folder, `plan` takes it for no record, though `send` then can't mail.
- A cruise of 120,000 requests takes a few seconds, or up to 20 if the labs are so full that samples
  are traded again and again. A million requests among full labs take over half a minute.
