# Notes

## Open questions about the spec
- **Is an entry past its deadline still eligible?** The spec only rules out entries dated after the build. We also rule out one whose deadline is before the shipment's export date, since drawing on it would hide a late return. It stays on the deadline list as overdue.
- **How near is "nearing"?** We take 30 days from the shipment's export date, and the operator can change that number.
- **What explains a shortage?** We take a clerk's statement of where that exact quantity came from. It's printed on the declaration, and draws on no entry.
- **Can a part have a recipe of its own?** We assume not. A recipe lists imported parts directly, so subassemblies have to be flattened first.

## Rules that must always hold
1. For every import entry, what was exported, what was scrapped and what remains add up to exactly what arrived.
2. No part comes from an entry dated after its product was built.
3. A shipment with an unexplained shortage is never sealed.
4. A product is expanded by the recipe in force on the day it was built, and all of those parts and its declared scrap are either drawn or shown as short.
5. No entry is drawn on while an older eligible one has anything left.
6. Entries are charged exactly what the sealed declarations say, once, even if clerks seal at the same time or the power fails.
7. A clerk seals only the figures that they reviewed, and a sealed declaration never changes.
