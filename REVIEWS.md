# Reviews

## 2027-01-07, at f0c135d

### What I tried
- About 20,000 drawn crowded cruises with `rest` requests, a quarter of them through three rounds of
  sending to a local relay, releasing and editing. I checked the volumes, the unmet reasons, that
  the attachments agree with `plan`, and that without `rest` the plan is that of 33161d0.
- Spellings of `rest`, extreme volumes, range rows, odd names, and edits to volumes and bottles
  after a mailing.
- mailed.json cut short at every byte or reached through a link, three `send`s at once with an edit
  between them, and a relay that refuses one lab.
- Large cruises. Of 22,000 drawn shapes, I scaled up 16 of the slowest. Each was planned in under 10
  seconds, with up to 240,000 single requests. Mailing one of those to 20 labs took 17 seconds.

I found one bug. I saw no panic, overdrawn bottle, overfull lab or wrong number in a mail.

### Bug: a request that a full lab stopped is told that its bottle is empty
Take example/, with this labs.csv:

    lab,email,capacity,analyses
    Bergen,samples@bergen.example,1,nutrients;salinity
    Kiel,samples@kiel.example,2,DIC

`send` it with just the first of these requests, which fills Bergen. Then add the other two, which
are for another bottle, and run `plan`:

    investigator,sample,analysis,volume_ml,lab
    Tanaka,1032,salinity,rest,
    Okafor,1010,nutrients,50,
    Lindqvist,1029,DIC,rest,

**The right answer** for Okafor is "there's no room at Bergen". TICKET.md says that an unmet
request's share is part of the rest, and "its line still gives the reason that stopped it, such as a
full lab". Water didn't stop it: Lindqvist's `rest` hasn't been mailed, so it comes after Okafor's
request. With Bergen's capacity at 2, Okafor gets 50 mL and Lindqvist 9950. Without Lindqvist's row,
the right reason is given.

**The program** gives Lindqvist 10000 mL, and says:

    manifests: requests.csv:3: nutrients on 1010 for Okafor is unmet: its bottle has only 0 mL left

So the chief scientist isn't told that one more place at Bergen would meet it. After `send
--partial`, the water really is promised, and more room no longer helps. In the drawn histories, an
unmet `rest` was sometimes given this reason too, when no earlier `rest` had taken its water.

### For the owner to decide
README.md or NOTES.md allows each of these. I ran each, and it could hurt a user.
1. **A mailed `rest` never changes, and nothing says when it's out of date.** With 9500 mL mailed,
   correcting `bottle_ml` from 10000 to 12000 gives "no lab needs a new manifest". A request that is
   added for that bottle gets "only 0 mL left", with no hint of `release`. That holds even if the
   relay refused the mail with the `rest`, so that its lab never heard of it.
2. **Beside a mailed `rest`, a reason can name water that isn't there.** With 50 mL and a `rest` of
   9950 mailed, a new request for 9960 is told "only 9950 mL left". Cut to 9950, it's told "only 0
   mL left".
3. **After a `release`, the labs' manifests can overdraw a bottle.** Release that `rest`, add 500 mL
   for Kiel, and have Bergen's revision refused. `send` exits with 4, but Kiel's mail goes, and the
   two labs hold manifests for 10,500 mL of a 10,000 mL bottle. If a released lab is removed from
   labs.csv, it gets no revision at all, and `send` exits with 0.
4. **A `rest` ignores the container's size.** A lab is told to take 10000 mL from a "60 mL HDPE".
5. **A bottle that is spelled two ways is always overdrawn by a `rest`.** With `A7` and `A-7` as its
   station, one lab is told 10000 mL and another 500 mL, with no warning.
6. **A number that was rewritten as `rest` isn't treated as a mailed `rest`.** Mail 9500, rewrite it
   as `rest`, and `send`, which has nothing to mail. Raising `bottle_ml` is then refused with "its
   volume was 9500 mL then", though the same edit is accepted in 1.
7. **Two mailboxes can be told to destroy one sample,** with no warning, if mailed.json is deleted
   or two labs' addresses are swapped. If mailed.json is a link that leads nowhere, `plan` also acts
   as if nothing was mailed, but `send` refuses to mail.
8. **A mistyped lab under a mistyped heading is ignored.** With `Keil` in a column headed `labs`, a
   destructive analysis goes to Bergen.

## 2027-01-07, a second review, at b8c6b35

### What I tried
- About 100,000 drawn cruises, most with no `rest`. I compared the 75,000 small ones with a search
  of every arrangement. With one request to a sample, the same requests were always met. I also
  compared the first unmet request's reason with the one that it gets without the rows below it.
- Files with a byte-order mark, other line endings, encodings and separators, doubled content, stray
  quotes and odd numbers. Folders reached by `.`, `..`, a link and a name that isn't UTF-8.
- Sixteen refusals by the relay, at the recipient and at the end of the mail, and a size limit.
  Long and foreign names, a line break in `--cruise`, and about 50 odd cells in the attachment. I
  had no spreadsheet to open it in.
- Killing `send` at three points in each of two mails, and then changing the labs and sending again.
- Large cruises of other shapes. With 100 requests to a sample, or 300,000 in one lab's mail, a run
  took 4 seconds. Planning 80,000 requests among 100 crowded labs took 7, and 60,000 among 200
  took 34.

I found one bug, which is akin to the one above. That one is still there. I saw no panic, and no
mail that went to the wrong lab or was reported wrongly.

### Bug: a request that a full lab stopped is told about what a later row took
This needs no mailing and no `rest`. Take example/, with this labs.csv:

    lab,email,capacity,analyses
    Bergen,samples@bergen.example,3,nutrients;salinity
    Kiel,samples@kiel.example,1,DIC

Run `plan` on these requests:

    investigator,sample,analysis,volume_ml,lab
    Lindqvist,1041,DIC,500,
    Lindqvist,1029,DIC,500,
    Okafor,1029,nutrients,50,

**The right answer** for line 3 is "there's no room at Kiel". README.md says that earlier requests
come first and that `plan` shows why any is unmet, and TICKET.md that an unmet request's line "gives
the reason that stopped it, such as a full lab". Okafor's later row didn't stop it: with Kiel's
capacity at 2, Lindqvist gets the sample, and Okafor's request is the unmet one.

**The program** says:

    manifests: requests.csv:3: DIC on 1029 for Lindqvist is unmet: the sample goes to Bergen for another destructive analysis

That's true of the finished plan, but it's a result of the request's being unmet, and not the cause.
The chief scientist isn't told that one more place at Kiel would meet it, and `send --partial` has
Bergen destroy the sample.

Water does the same. Change lines 3 and 4 to `Lindqvist,1029,DIC,6000,` and
`Okafor,1010,nutrients,5000,`. Line 3 is told "its bottle has only 5000 mL left", with or without a
`rest` on that bottle, though all 10,000 mL were there in its turn. Cut to 5000, it's told "there's
no room at Kiel". Left at 6000, it's met once Kiel's capacity is 2.

### For the owner to decide
I ran each of these. None breaks a stated rule outright, but each could hurt a user.
1. **Two ditto marks lose a request, with no warning.** If two rows each have just `"` in a last
   column of notes, the second row is read as part of the first one's note. That's valid CSV, and a
   note may have several lines. But `summary` counts 2 asked of 3 typed, and `send` exits with 0.
2. **A range row passes over a container that is spaced differently.** Asking for `60 mL HDPE` at
   `all` stations leaves out a sample that is logged as `60mL HDPE`, and `summary` shows nobody
   short. Spaces are ignored in stations, casts and bottles, but not here.
3. **A mistyped `cast` heading joins bottles.** Under `cast_no`, bottle 1 of two casts is one bottle
   if its depth and volume agree. A `rest` was 6000 mL where 10000 was right, and the manifest's
   casts were blank.
4. **A label that is logged twice, once with a leading zero, is two samples.** `1010` and `01010`
   are both valid, and a spreadsheet drops such a zero. With both logged for one bottle, two labs
   were given destructive analyses, with no warning.
5. **The search's limit shows with three requests.** Bergen has one place and does everything. Kiel
   does nutrients, Oslo does salinity, and both are empty. Ask for those two on 1010, and then DIC
   on 1041: it's told "there's no room at Bergen", with no hint that naming labs would meet all
   three. About one small drawn cruise in 700 with shared samples met other requests than the full
   search did.
6. **The attachment can put a `'` inside a name.** `cryovial,-80C` becomes `cryovial,'-80C`.
   README.md tells only of one at a cell's start.
7. **A bottles.csv that is a link to another folder is refused,** as a log on the ship's shared
   drive might be. It exits with 2, but the message tells the user to edit package.stet, and
   README.md doesn't mention the limit.
