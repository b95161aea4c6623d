# Notes

## Open questions about the spec
- **Should parts whose duty was paid be used up by a shortage that's explained as `duty_paid`?** We assume not. An explanation draws on no entry, so paid parts count as remaining for good, and nothing compares the two figures.

## Rules that must always hold
1. For every import entry, what was exported, what was scrapped and what remains add up to exactly what arrived, and what's paid is never more than what remains.
2. No part comes from an entry dated after its product was built, and no clearance is dated before an entry that it names.
3. A shipment with an unexplained shortage is never sealed.
4. A product is expanded by the recipe in force on the day it was built, and all of those parts and its declared scrap are either drawn or shown as short.
5. No shipment draws on an entry while an older eligible one has anything open. What's open is what remains, less what's paid, and shipments and clearances take only from that.
6. No part is accounted for twice. An entry's exported, scrapped and paid quantities are exactly what its sealed declarations and unreversed clearances say, even if clerks act at the same time or the power fails.
7. A clerk seals only the figures that they reviewed, and a sealed declaration never changes.
8. A clearance is recorded whole or not at all. It can be reversed once, which gives back all that it took. Its record stays for good, and so does every entry that it names.
9. Data that an earlier version saved still loads, and gives the same answers.

## Other rules
- An entry is for one part. A customs document with several lines is recorded as one entry for each, such as `26-3801-6000123/1`.
- An entry that's been drawn on or cleared can't be corrected or extended. It's closed by clearing what's open.
- An entry whose deadline is before a shipment's export date isn't eligible for it. It stays on the deadline list as overdue, and may still be cleared.
- An entry dated on the build day is eligible, and so is one whose deadline is the export date. A deadline can't be before its entry's date.
- Entries with the same date are drawn on in the order of their names, compared as text.
- Within a shipment, the earliest build draws first, and by product name within a day. A batch's products draw before its scrap.
- Matching reserves nothing. The first shipment to be sealed gets the parts, even if another was built earlier, and a clearance can take them from a ready shipment.
- A batch needs a recipe in force on its build day, and can't be built after the export date. Dates are as the clerk supplies them, and aren't compared with today's.
- Recipes are flat: one lists imported parts directly, and a part has no recipe of its own.
- A recipe for the same product and date replaces the earlier one, for every shipment that isn't sealed. Recipes can't be removed.
- Scrap is declared for each shipment. If one build is split over two and both declare its scrap, it's drawn twice.
- Scrap has to be of a part in the batch's recipe. Once declared, it's drawn even if a corrected recipe drops that part.
- A clerk's signed note explains a shortage. It's printed on the declaration, and draws on no entry.
- An explanation or a reversal needs a note, which can't be only spaces or invisible characters.
- An explanation covers a whole shortage. It lapses at the first match that finds a different quantity short.
- Explaining a shortage of a ready shipment again replaces the explanation, and takes the shipment back to resolving.
- A shipment with no batches can't be matched.
- A clearance that's both malformed and over 500 entries gets `ERR syntax`.
- A clearance may have the same name as an entry or a shipment.
- A clearance takes from what's open when it's recorded, whatever its date.
- Declarations that were sealed before a reversal stand, even if they passed over an older entry that it reopens.
- A deadline is nearing within 30 days of the export date, unless the operator changes that number.
- The deadline list has only entries with something open, most urgent first. It isn't part of the declaration, so `SHOW` doesn't repeat it.
- Every clerk may do everything, to any shipment or clearance. Explanations, seals, clearances and reversals carry the clerk's name.
- A clerk who is silent for 30 minutes is disconnected, and loses nothing.
