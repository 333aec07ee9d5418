# Notes

## Open questions
- **Is a sample a whole bottle?** Taken as: a sample is one labeled container, and several may be
  drawn from one bottle. Their requests share that bottle's volume. A container's own size isn't
  known, so it isn't checked.
- **May a sample that one lab destroys also go to others for non-destructive analyses?** Taken as
  yes: each lab gets its own portion, so every granted request counts against the bottle.
- **Which check digit do the labels use?** The spec names none. Damm's is used, since it catches
  every swap of adjacent digits, which Luhn's doesn't. Labels made by another scheme won't pass.
- **Who loses when there isn't enough?** Taken as: earlier rows of the requests come first.

## Rules that must always hold
1. An identifier is accepted exactly when its check digit matches. Changing one digit, or swapping
   two different adjacent digits, makes it fail.
2. No sample goes to two labs for destructive analyses, even if the files change between mailings.
3. The labs are never asked to take more from a bottle than it held.
4. No lab gets more samples than its capacity, or an analysis that it doesn't accept.
5. A manifest lists all that is assigned to its lab and nothing else, and goes to that lab alone.
6. No request is dropped silently: it's assigned once, or reported with the reason.
