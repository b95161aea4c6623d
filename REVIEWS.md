# Reviews
Since these reviews, the bug and cases 1, 2, 10 and 21 have been fixed. The owner has decided that the other cases stand as built.

## 2027-01-07, at 0e47e66 (after amendments)
This found one minor bug. It found no wrong quantity, no wrong draw and no panic.

### Bug
**A note that shows nothing can still explain a shortage or reverse a clearance (minor).** On a new server, send these lines, where `<U+2800>` is that one character, the Braille blank (bytes E2 A0 80). It's often pasted to get a blank past a form.

    RECIPE LAMP 2026-01-01 BOLT 4
    OPEN S1 2026-06-01
    BATCH S1 LAMP 2026-03-01 10
    MATCH S1
    EXPLAIN S1 LAMP 2026-03-01 BOLT 40 other <U+2800>

- **The right answer** is `ERR syntax`, as it is for U+200B. NOTES.md says that a note "can't be only spaces or invisible characters".
- **The program** gave `OK resolving`. `MATCH` and `SEAL` then sealed a declaration whose row ends in `cause=other by=ana note=`, with nothing to see after it.
- `REVERSE` accepts the same note. `EXPLAIN` also accepts U+1D159, U+FFF9 or U+13430 alone.

### For the owner to decide
Each of these was seen, and none is counted as a bug. E1, E3 and S1 are those of `lamp_factory` in src/desk.tests.

README.md or NOTES.md already names these:
1. **A late export can go unmarked.** After S1 is sealed with an export date of 2026-06-01, E1's deadline can be amended to 2026-02-01. Neither `SHOW` nor `LEDGER` marks the export as late, and if E1 is used up, no deadline list has it.
2. **A reversed clearance blocks an entry's true date for good.** Import X dated 2026-01-10, meaning 2026-10-01. Clear it by mistake on 2026-01-15, and reverse that. `AMEND` to the true date gets `ERR dates` and `VOID` gets `ERR drawn`, though nothing is charged to X. A build of 2026-03-01 is then matched to parts that hadn't really arrived.
3. **An amendment leaves no trace.** Moving a deadline turned a clearance's `late=42` into `late=0`, and nothing says who did it. And since all three values are given, a clerk who mends a deadline from an old row undoes another's change of quantity, with no warning to either.
4. **A false shortage that was explained and sealed stays.** A shipment took all of an entry typed as 100, and explained 300 more. After the entry is amended to 1,000, all 900 show as remaining and go overdue, though 300 of them left in that shipment.
5. **Sealing a later build first can leave an earlier one short.** Two March builds took 80 of E1, though E3 was eligible for them. A January build, which had been ready, was then 20 short while E3 had 50 open.
6. **Scrap that two shipments declare for one build is charged twice,** with no warning.
7. **A recipe with a mistyped date can't be removed.** One entered for 2026-02-03, and then again for the intended 2026-03-02, stays in force for February's builds until it's overwritten with the older recipe.
8. **Moving a date later can hold up every clerk's changes.** With 1,001 declarations of 100,000 rows on one entry, `AMEND` took 24 s. A page of its `LEDGER` took 16 s.

These aren't written down:

9. **An amendment between two pages can hide an entry from a list.** With 2,500 entries due, one from the last page was amended to be overdue after the first page of `DEADLINES` was read. The pages had 2,499 rows, without that one.
10. **A list ignores a last word that isn't its cursor.** `DEADLINES 2026-05-01 90` gives an empty list and `OK end`, though E1 is due in 40 days, so a clerk who meant "within 90 days" is misled. A `MORE` request that's retyped in lower case gives the first page again.
11. **A journal that's cut short after a kill loads without its last confirmed changes.** Only the log mentions it, as a torn line. This is the store's way of starting. After a clean stop, such a cut is refused with exit code 4.

### What was tried
All of it was on the built server.
- About 97,000 random requests, compared row by row with a separate model of the rules, with kills and restarts among them. They had tied dates, names that begin with one another, millionths, and dates in the years 1, 1969, 2028 and 9999. Nothing differed.
- The edges of quantities, units, dates, notes, the warning window and a line's length, and text that looks like a reply.
- Strangers, near-miss tokens, a clerk signing in after 100 wrong tries, odd values of `TOKENS`, and a second server on the same data.
- 300 races among two seals, two amendments, a clearance and a void of one entry. Those accepted were always ones that fit together.
- Every list and a ledger over several pages, with the longest names, and the `MORE` row of a seal.
- The cases of slow/largest.sh, two of them with long shipment names, and 1,001 of the largest declarations on one server.
- Each data file cut short, removed or with a bit flipped, and the folder reached through a link or replaced while in use. Apart from item 11, the server gave the same answers or refused.
- Going back to the version before clearances, sealing there and coming forward again. `LEDGER` and `AMEND` both found that declaration.

## 2027-01-07, at 6653d15 (a second look at the same code)
This found no new bug. It looked where the first review didn't: at two clerks editing one shipment, the rest of the gaps in NOTES.md, and a server under strain.

### For the owner to decide
Each of these was seen, and none is counted as a bug. To try one, begin on a new server, as ana:

    IMPORT E1 BOLT 35 2026-01-10 2026-06-10
    RECIPE LAMP 2026-01-01 BOLT 4
    OPEN S1 2026-06-01
    BATCH S1 LAMP 2026-03-01 5

These follow from rules in README.md or NOTES.md:

12. **A clerk's signed explanation can be sealed under figures that they never saw.** With 10 lamps, ana explains the 5 bolts that are short as `domestic invoice 118`. luis revises the batch to 1 lamp with 36 bolts of scrap, which is also 5 short. It's ready at once, and the declaration says `by=ana` of what is now a shortage of scrap. A note also outlasted a change of both units and export date. `SHOW` doesn't list a draft's kept notes.
13. **A slip in the export year can be sealed for good.** After `DATE S1 2062-06-01`, every entry is past its deadline, so everything is short. Once that's explained, the seal is accepted and draws nothing. Its reply calls the entries about 13,000 days overdue, but by then it's too late.
14. **A shortage doesn't say that overdue parts were passed over.** After `DATE S1 2026-06-11`, `MATCH` shows 20 bolts short and doesn't mention E1. If that's explained and sealed, E1 is overdue with all 35 remaining, though 20 of them may have left in the lamps.
15. **Recording the destruction of declared scrap charges it twice.** Seal S1 with 3 bolts of scrap, and then send `CLEAR D1 destroyed 2026-06-02 E1 3` for those same bolts. E1 shows `scrapped=6`. Clearances are meant for leftovers, but nothing tells the clerk so.
16. **A second lot on one day replaces the first.** `BATCH` with 10 lamps and then with 5 leaves 5, and not 15. Both get `OK draft`, where `RECIPE` would say `OK replaced`. `SCRAP` does the same.
17. **A later clearance can leave an earlier shipment short, while it's still listed as ready.** Match S1, and send `CLEAR D1 destroyed 2026-09-01 E1 35`. `SHOW` and `SHIPMENTS` say `ready` until the next `MATCH`, which finds June's export 20 short.
18. **A mistyped clearance can't be entered again under its real number.** One dated 2062 is accepted. After `REVERSE D1`, the corrected `CLEAR D1` gets `ERR exists`, so the ledger has to carry a made-up name.
19. **Any clerk can delete another's work, and no reply shows who did.** luis canceled ana's shipment, with her signed explanation, and voided her entry.
20. **A subassembly's parts aren't drawn.** `RECIPE BASE … BOLT 2` and `RECIPE DESK … BASE 1` are both accepted. Desks are then short of `BASE`, and need no bolts.

This one isn't written down, though a test asks for it:

21. **A piped file loses its last request if it has no final newline.** Of 5,000 `IMPORT` lines, 4,999 were recorded, and every reply was `OK`. The server can't tell that line from one that was cut off, but it sends no `ERR` for it.

### What was tried
All of it was on the built server.
- About 40 rounds of kills, SIGTERMs and failing writes, while eight clerks sealed, cleared and reversed, until the data took 477 MB. After each, the latest confirmed records were unchanged. At the end, all 500 entries equaled the sums of the declarations and the 17,472 clearances.
- 122,000 clearances while writes failed and recovered, by a limit on file size. After a kill, each that got `OK` was there, and none of the 3,463 that got `ERR down`.
- Restoring a copy of the data folder, which worked, and half of one or halves of two, which were refused.
- The largest shipment with the longest names, and with scrap and a 200-byte note on all 100,000 needs. It sealed in about 2 s and 480 MB, and was the same after a kill.
- 40 shipments of 100,000 rows matched, sealed and shown at once, and clerks who stall or hang up during a seal's reply. Each was charged once.
- Too little memory. At 128 MB, a seal of 100,000 rows lost its connection and charged nothing. A full store gave `ERR down`, and started again.
- Strangers holding every connection. A signed-in clerk still sealed, and another could sign in.
- 500 batches against 9,000 versions of a recipe (0.7 s to match), and against a million overdue entries of their part (12.5 s).
- Piped requests with LF and CRLF, a line left unfinished, the server's replies sent back as requests, and reordered recipes and parts named like numbers across restarts.
