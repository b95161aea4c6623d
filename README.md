# Export Materials Declaration

A TCP server for a border factory's customs staff. It matches outgoing products to temporarily imported parts, and takes each shipment from a draft, through its shortages, to a sealed declaration.

    stet build
    TOKENS=ana:ana-0123456789abcdef tmp/main --listen 127.0.0.1:9000 --data data

`TOKENS` has a `clerk:token` pair for each clerk, with commas between them. Use random tokens of at least 16 bytes. The connection isn't encrypted, so put it behind a tunnel if clerks aren't on this machine. `--warning-days N` sets how near a deadline has to be to get listed (30 by default).

## A session
Connect with a line client, such as `nc 127.0.0.1 9000`, and type the lines marked `>`.

    > LOGIN ana-0123456789abcdef
    OK hello ana
    > IMPORT E1 BOLT 35 2026-01-10 2027-07-10
    OK imported
    > IMPORT E2 WIRE 100 2026-01-10 2026-06-20
    OK imported
    > RECIPE LAMP 2026-01-01 BOLT 4 WIRE 1.25
    OK added
    > OPEN S1 2026-06-01
    OK draft
    > BATCH S1 LAMP 2026-03-01 10
    OK draft
    > SCRAP S1 LAMP 2026-03-01 WIRE 0.5
    OK draft
    > MATCH S1
    SHIPMENT S1 export=2026-06-01
    BATCH LAMP 2026-03-01 units=10 recipe=2026-01-01
    NEED BOLT used=40 scrap=0
    DRAW E1 date=2026-01-10 exported=35 scrapped=0
    SHORT LAMP 2026-03-01 BOLT 5
    NEED WIRE used=12.5 scrap=0.5
    DRAW E2 date=2026-01-10 exported=12.5 scrapped=0.5
    OK resolving unexplained=1
    > EXPLAIN S1 LAMP 2026-03-01 BOLT 5 domestic invoice 118
    OK resolving
    > MATCH S1
    …
    OK ready code=80c957d21df1ee84
    > SEAL S1 80c957d21df1ee84
    DECLARATION S1 sealed=… by=ana
    …
    EXPLAINED LAMP 2026-03-01 BOLT 5 cause=domestic by=ana note=invoice 118
    …
    TOTAL E1 BOLT exported=35 scrapped=0
    TOTAL E2 WIRE exported=12.5 scrapped=0.5
    NEARING E2 WIRE deadline=2026-06-20 days=19 remaining=87
    OK sealed

## The protocol
A request is one line of UTF-8. Its reply is any number of rows, and then a line that begins with `OK`, or with `ERR` and a code from src/rejection.stet. A refused request changes nothing, except that after `ERR unsure` or no reply, it may have been saved. It's safe to send it again, and `SHOW` has the declaration if a seal went through.

The first line has to be `LOGIN token`, or the client gets `ERR login` and is disconnected. `ERR busy` means try again later, and `QUIT` ends the session.

| Request | What it does |
|-|-|
| `IMPORT entry part quantity date deadline` | Records an import entry |
| `VOID entry` | Removes an entry that no declaration draws on |
| `RECIPE product date part quantity …` | Sets the parts in one unit, from that date until the product's next recipe |
| `OPEN shipment export-date` | Begins a **draft** |
| `BATCH shipment product built units` | In a draft, sets how many of a product were built on a date |
| `SCRAP shipment product built part quantity` | In a draft, sets how much of a part that batch spoiled. 0 withdraws it |
| `DROP shipment product built` | In a draft, removes a batch |
| `DATE shipment export-date` | In a draft, moves the export date |
| `MATCH shipment` | Shows where each part would come from. The shipment is then **resolving** if it has an unexplained shortage, and otherwise **ready**, with a code |
| `EXPLAIN shipment product built part quantity cause note` | Accounts for a shortage. The cause is `domestic`, `duty_paid` or `other` |
| `REVISE shipment` | Goes back to a draft |
| `CANCEL shipment` | Deletes a shipment that isn't sealed |
| `SEAL shipment code` | Charges the entries, if the figures are still those that had this code. Replies with the **sealed** declaration, and then the `OVERDUE` and `NEARING` entries |
| `SHOW shipment` | Shows its batches and shortages, or its declaration |
| `ENTRY entry`, `PARTS product date` | Show an entry, or the recipe in force |
| `ENTRIES`, `STOCK part`, `DEADLINES date`, `SHIPMENTS` | List 1,000 rows at a time. If there are more, a `MORE` row has the request to send next |

To resolve a shortage, `IMPORT` the entry that was missing, `REVISE` the draft or `EXPLAIN` it, and then `MATCH` again.

Names have up to 40 letters, digits and `- _ . /`, and case is ignored. Quantities are exact, with up to six decimals, and go up to 10^12. A batch can have 10^9 units, a note 200 bytes, a line 64 KB, a recipe 500 parts, and a shipment 500 batches and 100,000 `NEED` and `DRAW` rows. Sealing one that large takes about 500 MB, and holds up other clerks for a second or two.

## What's proved
- Every entry's exported, scrapped and remaining quantities add up to what arrived.
- No draw is from an entry dated after its batch was built, past its deadline or for another part.
- A batch's need for a part is its units times the quantity for one, plus its scrap. The draws and the shortage add up to exactly that need.
- A need is drawn from the oldest eligible entries first, and is short only when they're all used up. Fetching the part's entries for this is only tested.
- No declaration has a shortage without an explanation for just that quantity.
- The recipe found for a day is the latest to have taken effect by then. That each batch asks for its own day's recipe, and gets a need for every part in it, is only tested.

**Checked on every change,** which isn't saved if a check fails: the stored entries are charged just what the new declaration draws, each of those was eligible, what arrived is never rewritten, and a sealed shipment never changes.

**Only tested:** everything else, including sign-in, the stages, the review code, the deadline list, the text of replies, clerks acting at the same time, and surviving crashes and disk faults. Matching and sealing are also compared with a model that draws one piece at a time.
