# Export Materials Declaration

A TCP server for a border factory's customs staff. It matches outgoing products to temporarily imported parts, and takes each shipment from a draft, through its shortages, to a sealed declaration. It also records how leftover parts were cleared, corrects mistyped entries, and shows where each entry's parts went.

    stet build
    TOKENS=ana:ana-0123456789abcdef tmp/main --listen 127.0.0.1:9000 --data data

`TOKENS` has a `clerk:token` pair for each clerk, with commas between them. Use random tokens of at least 16 bytes. The connection isn't encrypted, so put it behind a tunnel if clerks aren't on this machine. `--warning-days N` sets how near a deadline has to be to get listed (30 by default).

## A session
Connect with a line client, such as `nc 127.0.0.1 9000`, and type the lines marked `>`.

    > LOGIN ana-0123456789abcdef
    OK hello ana
    > IMPORT E1 BOLT 35 2026-01-10 2027-07-10
    OK imported
    > IMPORT E2 WIRE 100 2026-01-10 2026-06-20
    OK imported
    > RECIPE LAMP 2026-01-01 BOLT 4 WIRE 1.25
    OK added
    > OPEN S1 2026-06-01
    OK draft
    > BATCH S1 LAMP 2026-03-01 10
    OK draft
    > SCRAP S1 LAMP 2026-03-01 WIRE 0.5
    OK draft
    > MATCH S1
    SHIPMENT S1 export=2026-06-01
    BATCH LAMP 2026-03-01 units=10 recipe=2026-01-01
    NEED BOLT used=40 scrap=0
    DRAW E1 date=2026-01-10 exported=35 scrapped=0
    SHORT LAMP 2026-03-01 BOLT 5
    NEED WIRE used=12.5 scrap=0.5
    DRAW E2 date=2026-01-10 exported=12.5 scrapped=0.5
    OK resolving unexplained=1
    > EXPLAIN S1 LAMP 2026-03-01 BOLT 5 domestic invoice 118
    OK resolving
    > MATCH S1
    …
    OK ready code=80c957d21df1ee84cae1bc1e1b4798564cdeb90fb0d4286283d1f7f1d2cbe638
    > SEAL S1 80c957d21df1ee84cae1bc1e1b4798564cdeb90fb0d4286283d1f7f1d2cbe638
    DECLARATION S1 sealed=… by=ana
    …
    EXPLAINED LAMP 2026-03-01 BOLT 5 cause=domestic by=ana note=invoice 118
    …
    TOTAL E1 BOLT exported=35 scrapped=0
    TOTAL E2 WIRE exported=12.5 scrapped=0.5
    NEARING E2 WIRE deadline=2026-06-20 days=19 remaining=87
    OK sealed
    > CLEAR D1 returned 2026-06-25 E2 20
    CLEARANCE D1 kind=returned date=2026-06-25 by=ana
    LINE E2 WIRE quantity=20 late=5
    OK cleared
    > LEDGER E2
    ENTRY E2 WIRE date=2026-01-10 deadline=2026-06-20 arrived=100 exported=32.5 scrapped=0.5 remaining=67
    DECLARED S1 date=2026-06-01 exported=12.5 scrapped=0.5
    CLEARED D1 kind=returned date=2026-06-25 quantity=20 late=5
    OK end
    > AMEND E2 1000 2026-01-12 2026-06-20
    ENTRY E2 WIRE date=2026-01-12 deadline=2026-06-20 arrived=1000 exported=32.5 scrapped=0.5 remaining=967
    OK amended

## The protocol
A request is one line of UTF-8. Its reply is any number of rows, and then a line that begins with `OK`, or with `ERR` and a code from src/rejection.stet. A refused request changes nothing, except that after `ERR unsure` or no reply, it may have been saved, or be about to be. It's safe to send it again, and after that `SHOW` has the declaration if a seal went through, and `CLEARANCE` shows whether a clearance or a reversal did.

The first line has to be `LOGIN token`, or the client gets `ERR login` and is disconnected. `ERR busy` means try again later, and `QUIT` ends the session.

Every line needs its newline, including the last one of a piped file. If a signed-in clerk's input ends partway through a line, or the line is still unfinished after a minute, it isn't run: they get `ERR syntax` and are disconnected. Trailing spaces alone get no reply.

| Request | What it does |
|-|-|
| `IMPORT entry part quantity date deadline` | Records an import entry |
| `AMEND entry quantity date deadline` | Replaces what arrived and both dates, even if the entry has been used, and replies with its new row |
| `VOID entry` | Removes an entry that no declaration draws on, and that no clearance names, even a reversed one |
| `RECIPE product date part quantity …` | Sets the parts in one unit, from that date until the product's next recipe |
| `OPEN shipment export-date` | Begins a **draft** |
| `BATCH shipment product built units` | In a draft, sets how many of a product were built on a date |
| `SCRAP shipment product built part quantity` | In a draft, sets how much of a part that batch spoiled. 0 withdraws it |
| `DROP shipment product built` | In a draft, removes a batch |
| `DATE shipment export-date` | In a draft, moves the export date |
| `MATCH shipment` | Shows where each part would come from. The shipment is then **resolving** if it has an unexplained shortage, and otherwise **ready**, with a code |
| `EXPLAIN shipment product built part quantity cause note` | Accounts for a shortage. The cause is `domestic`, `duty_paid` or `other` |
| `REVISE shipment` | Goes back to a draft |
| `CANCEL shipment` | Deletes a shipment that isn't sealed |
| `SEAL shipment code` | Charges the entries, if the figures are still those that had this code. Replies with the **sealed** declaration, and then the `OVERDUE` and `NEARING` entries, as the first page of `DEADLINES` |
| `SHOW shipment` | Shows its batches and shortages, or its declaration |
| `CLEAR document kind date entry quantity …` | Records a customs document that takes leftover parts off one or more entries |
| `REVERSE document note` | Gives back all that a clearance took. Its record stays, and its name can't be used again |
| `CLEARANCE document` | Repeats a clearance's reply. If it's reversed, that ends with a `REVERSED` row and `OK reversed` |
| `LEDGER entry` | Shows the entry, and then each declaration and clearance that has charged it: by date, then declarations first, then by name. It comes in pages as the lists do, and each begins with the entry |
| `ENTRY entry`, `PARTS product date` | Show an entry, or the recipe in force |
| `ENTRIES`, `STOCK part`, `DEADLINES date`, `SHIPMENTS`, `CLEARANCES` | List 1,000 rows at a time. If there are more, a `MORE` row has the request to send next |

A `MORE` request ends in a cursor, which has to be sent just as it was given, in the same case. It still works after a restart, or once the row that it follows has gone. In a list or a ledger, any other last word gets `ERR syntax` and no rows, and so does a cursor for another list, part, date or entry. A list's pages aren't a snapshot, so an entry that's amended between two pages may be missed or repeated.

To resolve a shortage, `IMPORT` the entry that was missing, `REVISE` the draft or `EXPLAIN` it, and then `MATCH` again.

A clearance's kind is `returned` or `transferred`, which count as exported, `destroyed`, which counts as scrapped, or `duty_paid`. **Paid** parts still count as remaining, and an entry's **open** quantity is what remains less what's paid. Shipments and clearances take only from that, and `STOCK` and the deadline lists leave out entries with nothing open. While anything is paid, an entry's rows end in `paid=P open=Q`.

The clerk chooses a clearance's entries, which may be overdue. `late` is the days from the deadline to the document's date, or 0. A clearance is refused with `ERR syntax`, `ERR limit` or `ERR exists`, in that order, or else for its first bad line, with `ERR missing`, `ERR dates` if it's dated before the entry, or `ERR excess` for more than is open. In a list or a ledger, a reversed one's row ends in `reversed`.

An amendment's values are checked as an import's are, with `ERR syntax` and `ERR dates`, and then an unknown entry gets `ERR missing`. Declarations and unreversed clearances stand, so the quantity and the date also have to fit them, though the deadline doesn't. It gets `ERR excess` for less than the entry has exported, scrapped and paid, or else `ERR dates` for a date after a sealed build that drew on it, or after an unreversed clearance that names it. From then on, everything goes by the new values, including the `late` of earlier clearances, but a sealed declaration keeps the dates that it showed. If its export date is now N days after the deadline, its `DECLARED` row in that entry's ledger ends in `late=N`. One that's in time has no `late`.

The note of an `EXPLAIN` or a `REVERSE` needs at least one letter or decimal digit, in any script, or it gets `ERR syntax`. Characters that Unicode lists as invisible, such as the Hangul filler U+3164, don't count as letters. Notes that are already stored stay valid.

Names have up to 40 letters, digits and `- _ . /`, and case is ignored. Quantities are exact, with up to six decimals, and go up to 10^12. A batch can have 10^9 units, a note 200 bytes, a line 64 KB, a recipe 500 parts, a clearance 500 entries, and a shipment 500 batches and 100,000 `NEED` and `DRAW` rows. Sealing one that large takes about 500 MB, and holds up other clerks for a second or two. A ledger reads each declaration that it lists, which takes about 15 ms for one that large, and other clerks go on meanwhile. An amendment to a later date reads each declaration that draws on the entry, and other clerks' changes wait for it: about 35 ms for each one that large, or 25 ms for 10,000 small ones. It also reads each reversed clearance that it moves past, which takes about 60 ms for 1,000 of the largest.

Data from before clearances loads as it is, and the first start indexes its declarations. The earlier version refuses data that has a clearance, so going back to it takes a backup.

## What's proved
These are proved of every change to the stored data, including any command that's added later. src/guarantees.stet has the exact words.
- Every entry's exported, scrapped and remaining quantities add up to what arrived, and what's paid is never more than what remains. Its part is never edited.
- A change that edits an entry's dates or what arrived changes no other entry and no other record.
- A seal charges each stored entry just what its declaration draws on it. A clearance charges just its lines, as its kind says, and a reversal gives just those back. Nothing else charges or refunds an entry. So its exported, scrapped and paid quantities are always the sums of the declarations and the unreversed clearances, and it can't be voided while they charge it anything.
- Shipments and clearances take only what's open, and no clearance is dated before one of its entries when it's recorded.
- A clearance is never removed or edited, except to be reversed once.
- A declaration has each of its shipment's batches once, expanded by the recipe in force on that batch's build day. Each part of that recipe, and each that was scrapped, has exactly one need: the units times the quantity for one, plus the scrap. The draws and the shortage add up to exactly that need.
- When a shipment is sealed, no draw is from an entry dated after its batch was built, past its deadline on the export date or for another part.
- Batches draw from one stock, earliest build first. A need takes the oldest of all the stored eligible entries first, and by name within a day. It's short only when none of them has anything open.
- No shipment is sealed with a shortage, unless the explanation that's stored for that batch and part is for just that quantity.
- A declaration never changes, and nor does its shipment's stage or export date.

These are proved of `MATCH` and `SEAL`:
- An accepted match draws by the same rules, and leaves the shipment ready just if every shortage is explained.
- A seal is accepted just if the shipment is ready, its figures can still be worked out, and they have the quoted code and no unexplained shortage.
- A declaration carries the name of the clerk who sealed it, and the code that they quoted is the SHA-256 of the rows that show its figures.
- If a match leaves a shipment ready and nothing changes in between, its code seals it, with the figures that were shown.
- If a shipment has batches and each has a recipe, only a limit stops its figures from being worked out.

These are proved of `CLEAR` and `REVERSE`:
- A clearance is accepted just if its name is new, and each line names an entry that had arrived by its date and has that much open.
- A reversal is accepted just if the clearance exists and isn't already reversed.
- Each is recorded as it was asked for, in its clerk's name.

These are proved of `AMEND`:
- It gives the entry just the quantity and dates that were asked for, and never changes what the entry has exported, scrapped or paid. No other command edits that quantity or those dates.
- It's refused if the entry doesn't exist, or the quantity is less than the entry has exported, scrapped and paid.
- Any other values that `IMPORT` would take are accepted, as long as the date isn't after a sealed build that drew on the entry, or after an unreversed clearance that names it.
- The values that an entry already has are accepted, and leave it as it was.

**Where the proofs stop.**
- The rules on dates are proved for the moment of a seal or a clearance, and not for after an amendment. That an amended date still fits those records is tested, and checked as it runs. An amended deadline isn't compared with them at all, so it may be before a sealed export. That the ledger then marks that export as late is only tested.
- The proofs begin with a parsed request, a clerk's name and the stored rows, and end before a reply's text. They take the store's word for what its tables do, and don't rule out a panic or running out of memory.
- "Accepted" means that the command's own code accepts it. That a request reaches that code, and then passes the checks below and is saved, is only tested. So are when a `MATCH` is accepted, and which error a refused request gets.
- That `IMPORT`, `RECIPE`, a draft's commands and `EXPLAIN` store what was typed is only tested. Nor is it proved that other commands never lose a recipe, a draft or an unused entry.
- That the rows show every figure is only tested, and SHA-256 is trusted to give different rows different codes.
- That the limits refuse only what's over them is only tested, and so is that a batch's products draw before its scrap.
- The sums of the declarations and clearances are proved to hold from an empty store onward. Nothing adds them up again at a restart.

**Checked as it runs.** A change isn't saved if one of these fails.
- Fetching a part's entries checks that the store's index gave each one once, under its own name. The proofs about drawing rely on that.
- Every change is also checked against the rules on charges, eligibility, entries' parts, sealed shipments and clearances' records, by code that shares no arithmetic with sealing or clearing.
- No entry that a clearance names is removed, even after a reversal. This check and `VOID` use the same index, and that it finds every clearance is only tested.
- No entry's date is moved past a sealed build that drew on it, or an unreversed clearance that names it. This check and `AMEND` use the same two indexes, and that they find every such record is only tested.

**Only tested:** everything else, including sign-in, unfinished lines, parsing, the rule for notes, which commands each stage allows, the deadline list, ledgers, pages and their cursors, `late`, the text of replies, loading an earlier version's data, clerks acting at the same time, and surviving crashes and disk faults. Every row of a match, a seal, a clearance, an amendment and a ledger is also compared with a model that draws one piece at a time. That test has fractions, varied recipes and three open shipments, which are revised, canceled and explained again while entries come and go, and are amended, cleared and given back.
