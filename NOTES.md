# Notes

## Rules that must always hold
1. For every import entry, what was exported, what was scrapped and what remains add up to exactly what arrived, and what's paid is never more than what remains.
2. No part comes from an entry dated after its product was built, and no unreversed clearance is dated before an entry that it names, however the entry is amended.
3. A shipment with an unexplained shortage is never sealed.
4. A product is expanded by the recipe in force on the day it was built, and all of those parts and its declared scrap are either drawn or shown as short.
5. No shipment draws on an entry while an older eligible one has anything open. What's open is what remains, less what's paid, and shipments and clearances take only from that.
6. No part is accounted for twice. An entry's exported, scrapped and paid quantities are exactly what its sealed declarations and unreversed clearances say, even if clerks act at the same time or the power fails.
7. A clerk seals only the figures that they reviewed, and a sealed declaration never changes.
8. A clearance is recorded whole or not at all. It can be reversed once, which gives back all that it took. Its record stays for good, and so does every entry that it names.
9. Data that an earlier version saved still loads, and gives the same answers as if this version had saved it.
10. An amendment changes no other entry, and never changes its own entry's part or what it has exported, scrapped or paid. An accepted one survives a restart, and a refused one changes nothing.
11. An entry's ledger marks every export that left after its deadline.

## Other rules
Entries:
- An entry is for one part. A customs document with several lines is recorded as one entry for each, such as `26-3801-6000123/1`.
- A deadline can't be before its entry's date. Dates are as the clerk supplies them, and aren't compared with today's.
- An entry can be amended any number of times, and no history of that is kept.
- An entry that's been drawn on or cleared is closed by clearing what's open.

Recipes and drafts:
- A recipe for the same product and date replaces the earlier one, for every shipment that isn't sealed. Recipes can't be removed.
- A batch needs a recipe in force on its build day, and can't be built after the export date.
- Scrap has to be of a part in the batch's recipe. Once declared, it's drawn even if a corrected recipe drops that part.
- Scrap is declared for each shipment. If one build is split over two and both declare its scrap, it's drawn twice.

Matching:
- A shipment with no batches can't be matched.
- Batches of the same day draw by product name. Wherever names decide an order, they're compared as text.
- Matching reserves nothing. The first shipment to be sealed gets the parts, even if another was built earlier. A clearance takes from what's open when it's recorded, whatever its date, and so can take parts from a ready shipment.

Explanations:
- An explanation is printed on the declaration. It draws on no entry, and one for `duty_paid` isn't compared with paid parts.
- An explanation covers a whole shortage. It lapses at the first match that finds a different quantity short.
- Explaining a shortage of a ready shipment again replaces the explanation, and takes the shipment back to resolving.
- The blank Egyptian hieroglyphs, U+13441 and U+13442, count as letters in a note.

Clearances and lists:
- A clearance may have the same name as an entry or a shipment.
- The deadline list has the most urgent entry first. It isn't part of the declaration, so `SHOW` doesn't repeat it.
- A `LEDGER` with both an unknown entry and a miscopied cursor gets `ERR syntax`.

Clerks:
- Every clerk may do everything, to any entry, shipment or clearance. Explanations, seals, clearances and reversals carry the clerk's name.
- A clerk who is silent for 30 minutes is disconnected, and loses nothing.
