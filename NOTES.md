# Notes

## Open questions about the spec
- **Is an entry past its deadline still eligible?** The spec only rules out entries dated after the build. We also rule out one whose deadline is before the shipment's export date, since drawing on it would hide a late return. It stays on the deadline list as overdue.
- **How near is "nearing"?** We take 30 days from the shipment's export date, and the operator can change that number.
- **What explains a shortage?** We take a clerk's statement of where that exact quantity came from. It's printed on the declaration, and draws on no entry.
- **Can a part have a recipe of its own?** We assume not. A recipe lists imported parts directly, so subassemblies have to be flattened first.
- **How is an entry corrected or closed once it's been drawn on?** We offer no way. A mistyped quantity or an extended deadline can't be changed, and an overdue remainder stays on the deadline list for good, ahead of the nearing entries.
- **Should an earlier build in another shipment have first call on old entries?** We assume not. Sealing a later build first can take the only entry that the earlier one could use, which leaves it short though there was enough for both.
- **Is scrap declared once for a day's build, or for each shipment?** We take it for each shipment. If one build is split over two and both declare its scrap, it's drawn twice with no warning.

## Rules that must always hold
1. For every import entry, what was exported, what was scrapped and what remains add up to exactly what arrived.
2. No part comes from an entry dated after its product was built.
3. A shipment with an unexplained shortage is never sealed.
4. A product is expanded by the recipe in force on the day it was built, and all of those parts and its declared scrap are either drawn or shown as short.
5. No entry is drawn on while an older eligible one has anything left.
6. Entries are charged exactly what the sealed declarations say, once, even if clerks seal at the same time or the power fails.
7. A clerk seals only the figures that they reviewed, and a sealed declaration never changes.

## Other rules
- An entry is for one part. A customs document with several lines is recorded as one entry for each, such as `26-3801-6000123/1`.
- An entry dated on the build day is eligible, and so is one whose deadline is the export date. A deadline can't be before its entry's date.
- Entries with the same date are drawn on in the order of their names, compared as text.
- Within a shipment, the earliest build draws first, and by product name within a day. A batch's products draw before its scrap.
- Matching reserves nothing. Between shipments, the first to be sealed gets the parts, even if the other was built earlier.
- A batch needs a recipe in force on its build day, and can't be built after the export date. Dates are as the clerk supplies them, and aren't compared with today's.
- A recipe for the same product and date replaces the earlier one, for every shipment that isn't sealed. Recipes can't be removed.
- Scrap has to be of a part in the batch's recipe. Once declared, it's drawn even if a corrected recipe drops that part.
- An explanation needs a note, which can't be only spaces or invisible characters.
- An explanation covers a whole shortage. It lapses at the first match that finds a different quantity short.
- Explaining a shortage of a ready shipment again replaces the explanation, and takes the shipment back to resolving.
- A shipment with no batches can't be matched.
- The deadline list has only entries with something left, most urgent first. It isn't part of the declaration, so `SHOW` doesn't repeat it.
- Every clerk may do everything, to any shipment. Explanations and seals carry the clerk's name.
- A clerk who is silent for 30 minutes is disconnected, and loses nothing.
