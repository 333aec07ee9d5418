# Reviews

## 2027-01-07, at f0c135d

### What I tried
- About 20,000 drawn crowded cruises with `rest` requests, a quarter of them through three rounds of
  sending to a local relay, releasing and editing. I checked the volumes, the unmet reasons, that
  the attachments agree with `plan`, and that without `rest` the plan is that of 33161d0.
- Spellings of `rest`, extreme volumes, range rows, odd names, and edits to volumes and bottles
  after a mailing.
- mailed.json cut short at every byte or reached through a link, three `send`s at once with an edit
  between them, and a relay that refuses one lab.
- Large cruises. Of 22,000 drawn shapes, I scaled up 16 of the slowest. Each was planned in under 10
  seconds, with up to 240,000 single requests. Mailing one of those to 20 labs took 17 seconds.

I found one bug. I saw no panic, overdrawn bottle, overfull lab or wrong number in a mail.

### Bug: a request that a full lab stopped is told that its bottle is empty
Take example/, with this labs.csv:

    lab,email,capacity,analyses
    Bergen,samples@bergen.example,1,nutrients;salinity
    Kiel,samples@kiel.example,2,DIC

`send` it with just the first of these requests, which fills Bergen. Then add the other two, which
are for another bottle, and run `plan`:

    investigator,sample,analysis,volume_ml,lab
    Tanaka,1032,salinity,rest,
    Okafor,1010,nutrients,50,
    Lindqvist,1029,DIC,rest,

**The right answer** for Okafor is "there's no room at Bergen". TICKET.md says that an unmet
request's share is part of the rest, and "its line still gives the reason that stopped it, such as a
full lab". Water didn't stop it: Lindqvist's `rest` hasn't been mailed, so it comes after Okafor's
request. With Bergen's capacity at 2, Okafor gets 50 mL and Lindqvist 9950. Without Lindqvist's row,
the right reason is given.

**The program** gives Lindqvist 10000 mL, and says:

    manifests: requests.csv:3: nutrients on 1010 for Okafor is unmet: its bottle has only 0 mL left

So the chief scientist isn't told that one more place at Bergen would meet it. After `send
--partial`, the water really is promised, and more room no longer helps. In the drawn histories, an
unmet `rest` was sometimes given this reason too, when no earlier `rest` had taken its water.

### For the owner to decide
README.md or NOTES.md allows each of these. I ran each, and it could hurt a user.
1. **A mailed `rest` never changes, and nothing says when it's out of date.** With 9500 mL mailed,
   correcting `bottle_ml` from 10000 to 12000 gives "no lab needs a new manifest". A request that is
   added for that bottle gets "only 0 mL left", with no hint of `release`. That holds even if the
   relay refused the mail with the `rest`, so that its lab never heard of it.
2. **Beside a mailed `rest`, a reason can name water that isn't there.** With 50 mL and a `rest` of
   9950 mailed, a new request for 9960 is told "only 9950 mL left". Cut to 9950, it's told "only 0
   mL left".
3. **After a `release`, the labs' manifests can overdraw a bottle.** Release that `rest`, add 500 mL
   for Kiel, and have Bergen's revision refused. `send` exits with 4, but Kiel's mail goes, and the
   two labs hold manifests for 10,500 mL of a 10,000 mL bottle. If a released lab is removed from
   labs.csv, it gets no revision at all, and `send` exits with 0.
4. **A `rest` ignores the container's size.** A lab is told to take 10000 mL from a "60 mL HDPE".
5. **A bottle that is spelled two ways is always overdrawn by a `rest`.** With `A7` and `A-7` as its
   station, one lab is told 10000 mL and another 500 mL, with no warning.
6. **A number that was rewritten as `rest` isn't treated as a mailed `rest`.** Mail 9500, rewrite it
   as `rest`, and `send`, which has nothing to mail. Raising `bottle_ml` is then refused with "its
   volume was 9500 mL then", though the same edit is accepted in 1.
7. **Two mailboxes can be told to destroy one sample,** with no warning, if mailed.json is deleted
   or two labs' addresses are swapped. If mailed.json is a link that leads nowhere, `plan` also acts
   as if nothing was mailed, but `send` refuses to mail.
8. **A mistyped lab under a mistyped heading is ignored.** With `Keil` in a column headed `labs`, a
   destructive analysis goes to Bergen.
