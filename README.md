# Export Materials Declaration

A Mexican factory imports parts temporarily, and has to account for them when its finished goods leave the country. This TCP server keeps that account for the factory's customs clerks. A clerk lists the products that are leaving, and the server works out which imports their parts came from. Once every shortage is resolved, the clerk seals the result as a declaration.

## The words that it uses
- An **entry** is one import of one part. It has the quantity that arrived, the date of the import, and a deadline by which the parts have to leave.
- A **recipe** lists the parts in one unit of a product. It's in force from its date until the product's next recipe.
- A **shipment** is the products that leave together on one export date.
- A **batch** is a shipment's units of one product that were built on one day. Its **scrap** is the parts that were spoiled in building them.
- To **match** a shipment is to work out the parts that each batch needs, and to **draw** them from the oldest eligible entries. An entry is **eligible** if it had arrived by the build day, and its deadline isn't before the export date. Whatever those entries can't supply is a **shortage**.
- To **seal** a shipment is to make its figures final. That charges the parts to their entries, and leaves a record called a **declaration**.
- A **clearance** is a customs document that takes leftover parts off their entries, because they were returned, transferred or destroyed, or their duty was paid.
- Parts whose duty is **paid** still count as remaining. An entry's **open** quantity is what remains, less what's paid. Shipments and clearances take only from that.

## Running it
Build the server and start it. It keeps its records in the folder `data`.

    stet build
    TOKENS=ana:ana-0123456789abcdef tmp/main --listen 127.0.0.1:9000 --data data

`TOKENS` has a `clerk:token` pair for each clerk, with commas between them. For real work, use random tokens of at least 16 bytes. The connection isn't encrypted, so put it behind a tunnel if clerks work on other machines.

## From import to seal
Connect with a line client, such as `nc 127.0.0.1 9000`, and type what follows each `>`. The other lines are the server's replies.

First sign in, and record two entries and a recipe. Each lamp takes 4 bolts and 1.25 of wire.

    > LOGIN ana-0123456789abcdef
    OK hello ana
    > IMPORT E1 BOLT 35 2026-01-10 2027-07-10
    OK imported
    > IMPORT E2 WIRE 100 2026-01-10 2026-06-20
    OK imported
    > RECIPE LAMP 2026-01-01 BOLT 4 WIRE 1.25
    OK added

Open a shipment that leaves on June 1. It has ten lamps that were built on March 1, when some wire was spoiled.

    > OPEN S1 2026-06-01
    OK draft
    > BATCH S1 LAMP 2026-03-01 10
    OK draft
    > SCRAP S1 LAMP 2026-03-01 WIRE 0.5
    OK draft

Match it. The lamps need 40 bolts and E1 has only 35, so five are short.

    > MATCH S1
    SHIPMENT S1 export=2026-06-01
    BATCH LAMP 2026-03-01 units=10 recipe=2026-01-01
    NEED BOLT used=40 scrap=0
    DRAW E1 date=2026-01-10 exported=35 scrapped=0
    SHORT LAMP 2026-03-01 BOLT 5
    NEED WIRE used=12.5 scrap=0.5
    DRAW E2 date=2026-01-10 exported=12.5 scrapped=0.5
    OK resolving unexplained=1

To resolve a shortage, `IMPORT` the entry that was missing, `REVISE` the shipment to correct its batches, or `EXPLAIN` where the parts came from. Then match again. These bolts were bought in Mexico.

    > EXPLAIN S1 LAMP 2026-03-01 BOLT 5 domestic invoice 118
    OK resolving
    > MATCH S1
    SHIPMENT S1 export=2026-06-01
    BATCH LAMP 2026-03-01 units=10 recipe=2026-01-01
    NEED BOLT used=40 scrap=0
    DRAW E1 date=2026-01-10 exported=35 scrapped=0
    EXPLAINED LAMP 2026-03-01 BOLT 5 cause=domestic by=ana note=invoice 118
    NEED WIRE used=12.5 scrap=0.5
    DRAW E2 date=2026-01-10 exported=12.5 scrapped=0.5
    OK ready code=80c957d21df1ee84cae1bc1e1b4798564cdeb90fb0d4286283d1f7f1d2cbe638

Check the figures, and seal the shipment with their code. If they've changed since the match, the seal is refused. Your reply will differ only in the time of the seal.

    > SEAL S1 80c957d21df1ee84cae1bc1e1b4798564cdeb90fb0d4286283d1f7f1d2cbe638
    DECLARATION S1 sealed=2026-06-01T16:30:00.125Z by=ana
    SHIPMENT S1 export=2026-06-01
    BATCH LAMP 2026-03-01 units=10 recipe=2026-01-01
    NEED BOLT used=40 scrap=0
    DRAW E1 date=2026-01-10 exported=35 scrapped=0
    EXPLAINED LAMP 2026-03-01 BOLT 5 cause=domestic by=ana note=invoice 118
    NEED WIRE used=12.5 scrap=0.5
    DRAW E2 date=2026-01-10 exported=12.5 scrapped=0.5
    TOTAL E1 BOLT exported=35 scrapped=0
    TOTAL E2 WIRE exported=12.5 scrapped=0.5
    NEARING E2 WIRE deadline=2026-06-20 days=19 remaining=87
    OK sealed

The `NEARING` row warns that the rest of the wire has to leave within 19 days of this export. If it goes back to its supplier, record that as a clearance. The entry's ledger then shows where all of it went.

    > CLEAR D1 returned 2026-06-15 E2 87
    CLEARANCE D1 kind=returned date=2026-06-15 by=ana
    LINE E2 WIRE quantity=87 late=0
    OK cleared
    > LEDGER E2
    ENTRY E2 WIRE date=2026-01-10 deadline=2026-06-20 arrived=100 exported=99.5 scrapped=0.5 remaining=0
    DECLARED S1 date=2026-06-01 exported=12.5 scrapped=0.5
    CLEARED D1 kind=returned date=2026-06-15 quantity=87 late=0
    OK end
    > QUIT
    OK bye

## Traps
- **A second `BATCH` for the same product and build day replaces the first.** So does a second `SCRAP` of the same part. Send the total.
- **Clearing declared scrap as `destroyed` charges it twice,** since the seal charges it too.
- **`MATCH` doesn't name the overdue entries that it passed over.** `DEADLINES` with the export date lists them.
- **An explanation outlasts another clerk's revision** if the same quantity is short. It still has the first clerk's name, so read it again before you seal.
- **A recipe's parts aren't expanded further.** List the imported parts themselves, and not an assembly that's made of them.
- **A seal can't be undone.**

## What's proved, and what's only tested
A proof covers every input, and a test covers only the cases that it tries. The claims in the code have the exact words, in terms that src/guarantees.stet defines.

### Proved
These are proved of every change to the records, including any command that's added later.
- **The books balance.** An entry's exported, scrapped and remaining quantities add up to what arrived, and what's paid is never more than what remains.
- **Only the records charge an entry.** Its exported, scrapped and paid quantities are the sums of its declarations and unreversed clearances. Those take only what's open, and a reversal gives back just what its clearance took.
- **Nothing is left out.** A declaration has each batch once, expanded by the recipe of its build day. All of those parts, and all of its scrap, are either drawn or short.
- **The dates fit.** A seal draws only on eligible entries for the right part. No clearance is recorded with a date before one of its entries.
- **The oldest parts go first.** The earliest build draws first, from the oldest eligible entry, and by name within a day. It's short only when no eligible entry has anything open.
- **Every sealed shortage is explained,** by the explanation that's stored for that batch, part and quantity.
- **Records stay.** A declaration never changes, and nor does its shipment's stage or export date. A clearance is never removed or edited, except to be reversed once. An entry's part is never edited, and a change to its dates or to what arrived changes no other record.

These are proved of particular commands.
- An accepted `MATCH` draws by the same rules, and leaves the shipment ready just if every shortage is explained. If a shipment has batches and each has a recipe, only a size limit stops its figures from being worked out.
- `SEAL` is accepted just if the shipment is ready, and its present figures have the quoted code and no unexplained shortage. The code is the SHA-256 of the rows that show them, and the declaration carries the clerk's name. If nothing changes after a match, its code seals the figures that it showed.
- `CLEAR` is accepted just if its name is new, and each of its entries had arrived by its date and has that much open. `REVERSE` is accepted just if the clearance exists and isn't already reversed. Each is recorded as it was asked for, in its clerk's name.
- `AMEND` gives an entry just the quantity and dates that were asked for, which no other command edits. It's refused for an unknown entry, or for less than the entry has exported, scrapped and paid. Any other values that `IMPORT` would take are accepted, as long as the date isn't after a sealed build that drew on the entry or an unreversed clearance that names it. An entry's own values are always accepted, and change nothing.

The proofs begin with a parsed request and the stored rows, and end before a reply's text. "Accepted" means that the command's own code accepts it, before the checks below. The proofs trust the store and SHA-256, and don't rule out a panic or running out of memory. The sums are proved from an empty store onward, and nothing adds them up again at a restart.

The rules on dates are proved for the moment of a seal or a clearance, and not for after an amendment. An amended date is checked as below. An amended deadline may be before a sealed export.

### Checked on every change
Nothing is saved if one of these checks fails.
- Code that shares no arithmetic with sealing or clearing checks the rules on charges, eligibility, entries' parts, sealed shipments and clearances' records again.
- No entry that a clearance names is removed, even after a reversal. No entry's date is moved past a sealed build that drew on it, or past an unreversed clearance that names it. Finding all of those records is only tested.
- The store's index has to give each of a part's entries once, under its own name. The proofs about drawing rely on that.

### Only tested
Everything else is only tested, including:
- signing in, parsing, unfinished lines, the rule for notes, and that a request reaches its command and is saved
- that `IMPORT`, `RECIPE`, `EXPLAIN` and a draft's commands store what was typed, and that other commands never lose it
- which commands each stage allows, when a `MATCH` is accepted, which error a refusal gets, and that the limits refuse only what's over them
- that a batch's products draw before its scrap
- the text of replies, and that a match's rows show every figure
- the deadline list, ledgers and their `late` marks, and pages and their cursors
- clerks acting at the same time, surviving crashes and disk faults, and loading an earlier version's data

One test runs random sequences of commands, and compares every row of each match, seal, clearance, amendment and ledger with a model that draws one piece at a time.

## Reference
### Requests and replies
A request is one line of UTF-8. Its reply is any number of rows, and then a line that begins with `OK`, or with `ERR` and a code from src/rejection.stet. The first line has to be `LOGIN token`, or the client gets `ERR login` and is disconnected. `ERR busy` means try again later, and `QUIT` ends the session.

A refused request changes nothing. But after `ERR unsure` or no reply, it may have been saved, or be about to be. It's safe to send it again. After that, `SHOW` has the declaration if a seal went through, and `CLEARANCE` shows whether a clearance or a reversal did.

Every line needs its newline, including the last one of a piped file. If a signed-in clerk's input ends partway through a line, or the line is still unfinished after a minute, it isn't run. They get `ERR syntax` and are disconnected. Trailing spaces alone get no reply.

A name is made of letters, digits and `- _ . /`, and its case is ignored. A quantity is exact, with up to six decimals. A note is the rest of its line, and gets `ERR syntax` unless it has a letter or a decimal digit, in any script. Characters that Unicode lists as invisible, such as the Hangul filler U+3164, don't count.

### Entries and recipes
| Request | What it does |
|-|-|
| `IMPORT entry part quantity date deadline` | Records an entry |
| `AMEND entry quantity date deadline` | Replaces what arrived and both dates, even if the entry has been used, and replies with its new row |
| `VOID entry` | Removes an entry that no declaration draws on, and that no clearance names, even a reversed one |
| `ENTRY entry` | Shows an entry. While anything is paid, its rows here and in lists end in `paid=P open=Q` |
| `RECIPE product date part quantity …` | Sets the parts in one unit, from that date on |
| `PARTS product date` | Shows the recipe in force |

An amendment has to fit the entry's declarations and unreversed clearances, even if its figures are the true ones, so some slips can't be mended. Only the deadline is free of them. It's refused for the first of these that applies:
1. It gets `ERR syntax` or `ERR dates` for values that `IMPORT` would refuse.
2. It gets `ERR missing` for an unknown entry.
3. It gets `ERR excess` for less than the entry has exported, scrapped and paid.
4. It gets `ERR dates` for a date after a sealed build that drew on the entry, or after an unreversed clearance that names it.

Once it's accepted, everything goes by the new values, including the `late` of earlier clearances. A used-up entry whose quantity is raised is open again.

### Shipments
A shipment begins as a **draft**. A match leaves it **resolving** if it has an unexplained shortage, and otherwise **ready**. Only a ready one can be **sealed**.

| Request | What it does |
|-|-|
| `OPEN shipment export-date` | Begins a draft |
| `BATCH shipment product built units` | In a draft, sets how many of a product were built on a date |
| `SCRAP shipment product built part quantity` | In a draft, sets how much of a part that batch spoiled. 0 withdraws it |
| `DROP shipment product built` | In a draft, removes a batch, with its scrap and its explanations |
| `DATE shipment export-date` | In a draft, moves the export date |
| `MATCH shipment` | Shows where each part would come from, and gives a code if the shipment is ready |
| `EXPLAIN shipment product built part quantity cause note` | Accounts for a shortage. The cause is `domestic`, `duty_paid` or `other` |
| `REVISE shipment` | Goes back to a draft |
| `CANCEL shipment` | Deletes a shipment that isn't sealed |
| `SEAL shipment code` | Charges the entries, if the figures still have this code. Replies with the declaration, and then the first page of `DEADLINES` for the export date |
| `SHOW shipment` | Shows its batches and shortages, or its declaration |

A declaration stands after a later amendment or reversal, even if it passed over an entry that's now older and open. Its `DRAW` rows keep the dates that the entries had when it was sealed.

### Clearances
| Request | What it does |
|-|-|
| `CLEAR document kind date entry quantity …` | Records a clearance of one or more entries, which the clerk chooses and which may be overdue |
| `REVERSE document note` | Gives back all that a clearance took. Its record stays, and its name can't be used again |
| `CLEARANCE document` | Repeats a clearance's reply. If it's reversed, that ends with a `REVERSED` row and `OK reversed` |

The kinds `returned` and `transferred` count as exported, `destroyed` counts as scrapped, and `duty_paid` counts as paid. A line's `late` is the days from its entry's deadline to the document's date, or 0 if it's in time.

A clearance is refused with `ERR syntax`, `ERR limit` or `ERR exists`, in that order, or else for its first bad line. That gets `ERR missing` for an unknown entry, `ERR dates` if the document is dated before the entry, or `ERR excess` for more than is open.

### Lists
| Request | What it lists |
|-|-|
| `ENTRIES`, `SHIPMENTS`, `CLEARANCES` | All of them, by name |
| `STOCK part` | The part's entries that have something open, oldest first |
| `DEADLINES date` | The entries that have something open, and are `OVERDUE` or `NEARING` their deadline on that date |
| `LEDGER entry` | The declarations and clearances that have charged the entry: by date, then declarations first, then by name. Each page begins with the entry |

A deadline is nearing if it's within 30 days, unless the server is started with `--warning-days N`. A reversed clearance's row ends in `reversed`. If an amendment has left an export N days after its entry's deadline, its `DECLARED` row in the ledger ends in `late=N`. One that's in time has no `late`.

A list comes 1,000 rows at a time. If there are more, a `MORE` row has the request to send next. That ends in a cursor, which has to be sent just as it was given, in the same case. It still works after a restart, or once the row that it follows has gone. Any other last word gets `ERR syntax` and no rows, and so does a cursor for another list, part, date or entry. Pages aren't a snapshot, so an entry that's amended between two of them may be missed or repeated.

## For the operator
### Limits
| What | At most |
|-|-|
| A line | 64 KB |
| A name | 40 characters |
| A note | 200 bytes |
| A quantity | 10^12 |
| A recipe | 500 parts. Anything after the 500th gets `ERR limit`, even if it's malformed |
| A batch | 10^9 units, and scrap of 500 parts |
| A shipment | 500 batches, and 100,000 `NEED` and `DRAW` rows |
| A clearance | 500 entries |

### Timings
- Sealing the largest shipment takes about 500 MB, and holds up other clerks for a second or two.
- A ledger reads each declaration that it lists, which takes up to about 15 ms for the largest. Other clerks go on meanwhile.
- An amendment to a later date reads each declaration that draws on the entry, and other clerks' changes wait for it. That takes about 35 ms for each of the largest, or 25 ms for 10,000 small ones. It also reads each reversed clearance that it moves past, which takes about 60 ms for 1,000 of the largest.

### Upgrades
Data from before clearances loads as it is, and the first start indexes its declarations. The version from before clearances refuses data that has one, so going back to it takes a backup. A note that an earlier version stored with no letter or digit stays valid, even in a shipment that isn't sealed yet.
