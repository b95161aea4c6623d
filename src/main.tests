// These tests run the real main on a simulated network, disk and clock.
import tasks
import server/scenarios { checkpoint, power_loss, send_sigterm, set_disk_fault, start, write_bytes }
import ./desk { column, figures, last_line, next_request, seal_request }

with scenarios

fn token(clerk: Str) -> Text { "{clerk}-0123456789abcdef" }

// Starts the server, with Ana and Luis each signed in on a connection of their own.
fn with_server(scenario: fn()) {
  tokens = "TOKENS=ana:{token("ana")},luis:{token("luis")}"
  scenarios.run(main, settings: [tokens, "--listen", "127.0.0.1:8090"], () => {
    for clerk in ["ana", "luis"] { sign_in(clerk) }

    scenario()
  })
}

// The connection has the clerk's name.
fn sign_in(clerk: Str) {
  expect send(clerk, "LOGIN {token(clerk)}") == "OK hello {clerk}"
}

fn reconnect(clerk: Str) {
  scenarios.close(clerk)
  sign_in(clerk)
}

// Cuts the power, starts the server again and signs Ana back in.
fn restart(settings: [Text] = []) {
  power_loss()
  start(settings)
  reconnect("ana")
}

// Sends a request on the named connection, which stays open. Returns the reply, which is empty if
// there wasn't one.
fn send(connection: Str, request: Str) -> Text {
  write_bytes(connection, "{request}\n", 10s).bytes().utf8_lossy().trim_end()
}

// Ana sends each line, and none is refused.
fn send_all(lines: [Text]) {
  for line in lines { expect not send("ana", line).starts_with("ERR") }
}

// Starts the server, with the entries, the recipe and the draft of `lamp_factory`.
fn with_factory(scenario: fn()) {
  with_server(() => {
    send_all(desk.lamp_factory)
    scenario()
  })
}

// Ana matches a shipment and seals it. Returns the seal's reply.
fn match_and_seal(id: Str) -> Text {
  reply = send("ana", seal_request(id, send("ana", "MATCH {id}")))
  expect last_line(reply) == "OK sealed"
  reply
}

// Sends the request, and sends it again if it didn't go through. `records` has to give `before`
// until then, and `after` from then on. The test runs many times, each with a different fault
// inside `simulate`: a crash, a power loss, a full disk or a failed sync, at each write and sync.
fn expect_whole_or_nothing(
  request: Str,
  confirmation: Str,
  records: fn() -> Text,
  before: Str,
  after: Str,
) {
  reply = simulate(() => send("ana", request))

  scenarios.wait(10s)  // If its connection was cut, it may still be on its way to the disk.
  reconnect("ana")
  if records() == before {
    expect last_line(reply) != confirmation
    expect last_line(send("ana", request)) == confirmation
  } else {
    expect not reply.starts_with("ERR down")
  }

  expect records() == after
}

const import_bolts = "IMPORT E1 BOLT 100 2026-01-10 2027-07-10"

test "nothing is run for a client that doesn't begin with a good token" {
  with_server(() => {
    first_line = each(import_bolts, "", "LOGIN", "LOGIN ana", "LOGIN {token("ana")} x")
    reply = write_bytes("stranger", "{first_line}\nLOGIN {token("ana")}\n{import_bolts}\n", 1s)
    expect reply.bytes().starts_with("ERR login") and reply.is_closed()
    expect send("ana", "ENTRY E1") == "ERR missing there is no entry E1"
  })
}

test "a signed-in clerk may be silent for longer than a stranger" {
  with_server(() => {
    _ = write_bytes("silent", "", 1s)
    scenarios.wait(2m)
    expect write_bytes("silent", "", 1s).is_closed()
    expect send("ana", import_bolts) == "OK imported"
  })
}

test "a confirmed import survives a power failure" {
  with_server(() => {
    expect send("ana", import_bolts) == "OK imported"
    restart()
    expect send("ana", "ENTRY E1").ends_with("remaining=100\nOK end")
  })
}

test "when two clerks record the same entry at once, only one succeeds" {
  with_server(() => {
    replies = simulate(only: [], () => tasks.map(["ana", "luis"], name => send(name, import_bolts)))
    expect replies.sorted() == ["ERR exists entry E1 already exists", "OK imported"]
  })
}

test "a write that can't be saved isn't visible to later reads" {
  with_server(() => {
    set_disk_fault(:full)
    expect send("ana", import_bolts) == "ERR down the store failed, and nothing was changed"
    expect send("luis", "ENTRY E1") == "ERR missing there is no entry E1"

    set_disk_fault(:ok)
    expect send("luis", import_bolts) == "OK imported"
  })
}

test "a signed-in clerk's typing mistakes leave the connection open, and QUIT closes it" {
  with_server(() => {
    expect send("ana", "ENTRY").starts_with("ERR syntax")
    expect send("ana", "\r\nHELLO\r") == "ERR unknown there is no such command"
    reply = write_bytes("ana", "QUIT\r\n{import_bolts}\r\n", 1s)
    expect reply.bytes() == "OK bye\n" and reply.is_closed()
    expect send("luis", "ENTRY E1") == "ERR missing there is no entry E1"
  })
}

test "bytes that aren't text are refused, and leave the connection open" {
  with_factory(() => {
    reply = write_bytes("ana", concat(["ENTRY ", [0xff], "\n"]), 1s)
    expect reply.bytes() == "ERR unknown a request has to be UTF-8\n"
    expect last_line(send("ana", "ENTRY E3")) == "OK end"
  })
}

test "a request that's cut off by a dropped connection isn't run" {
  with_server(() => {
    _ = write_bytes("ana", "RECIPE LAMP 2026-01-01 BOLT 4", 1s)
    scenarios.close("ana")
    scenarios.wait(1s)
    expect send("luis", "PARTS LAMP 2026-01-01").starts_with("ERR recipe")
  })
}

// Some clients, such as nc, keep their side open when their file ends. test/piped.py has the rest.
test "a request that's still unfinished when its time is up isn't run, and its clerk is told" {
  with_server(() => {
    (ending, told) =
      each((import_bolts, "ERR syntax the last line had no newline, and wasn't run\n"), ("  ", ""))
    reply = write_bytes("ana", ending, 2m)
    expect reply.bytes().utf8_lossy() == told and reply.is_closed()
    expect send("luis", "ENTRIES") == "OK end"
  })
}

test "a line that's too long closes the connection" {
  with_server(() => {
    reply = write_bytes("ana", "ENTRY {"A".repeat(70_000)}\n", 1s)
    expect reply.bytes() == "ERR syntax the line is too long\n" and reply.is_closed()
  })
}

test "the operator chooses how near a deadline has to be" {
  settings = ["TOKENS=ana:{token("ana")}", "--listen", "127.0.0.1:8090", "--warning-days", "5"]
  scenarios.run(main, settings: settings, () => {
    sign_in("ana")
    expect send("ana", import_bolts) == "OK imported"
    expect send("ana", "DEADLINES 2027-07-04") == "OK end"
    expect send("ana", "DEADLINES 2027-07-05").starts_with("NEARING E1")
  })
}

test "a shutdown doesn't wait for an idle client" {
  with_server(() => {
    expect send("ana", import_bolts) == "OK imported"
    since = checkpoint()
    send_sigterm()
    expect since.exit_codes() == [0]
    elapsed_ms = checkpoint().at - since.at
    expect elapsed_ms < 1000
  })
}

// ## Lists

// Reads on through any pauses, until the reply ends with `ending`.
fn send_long(requests: Str, ending: Str = "OK end\n") -> Text {
  reply = scenarios.write_bytes_until("ana", "{requests}\n", 1m, it => it.bytes().ends_with(ending))
  reply.bytes().utf8_lossy().trim_end()
}

test "a cursor outlasts a restart and the row that it follows, and only its own list takes it" {
  set_time_limit(120s)
  with_factory(() => {
    ids = List.filled_by(1_500, i => "N{(i + 1).zero_pad(4)}")
    for group in ids.chunks(500) {
      imports = group.map(id => "IMPORT {id} NUT 1 2026-01-10 2027-01-10")
      _ = send_long(imports.join("\n"), ending: "OK imported\n".repeat(500))
    }

    first = send_long("ENTRIES")
    expect column(first, "ENTRY")[3..] == ids[..997]
    more_nuts = next_request(send_long("STOCK NUT"))
    more_deadlines = next_request(send_long("DEADLINES 2027-01-10"))
    expect send("ana", "VOID N0997") == "OK voided"

    restart(["--listen", "127.0.0.1:8090", "--warning-days", "5"])
    second = send_long(next_request(first))
    expect column(second, "ENTRY") == ids[997..] and second.lines()[503..] == ["OK end"]
    expect column(send_long(more_nuts), "ENTRY") == ids[1_000..]
    expect column(send_long(more_deadlines), "NEARING") == ids[998..]

    for misplaced in [
      next_request(first).replace("ENTRIES ", "SHIPMENTS "),
      more_nuts.replace("STOCK NUT ", "STOCK BOLT "),
    ] {
      expect send("ana", misplaced).starts_with("ERR syntax ")
    }
  })
}

// ## Sealing

// Returns the request that would seal a new shipment, which needs 60 of E1's 100 bolts.
fn prepare_shipment(clerk: Str, id: Str) -> Text {
  expect send(clerk, "OPEN {id} 2026-06-01\nBATCH {id} LAMP 2026-03-01 15") == "OK draft\nOK draft"
  seal_request(id, send(clerk, "MATCH {id}"))
}

fn with_stocked_server(scenario: fn()) {
  with_server(() => {
    expect send("ana", "{import_bolts}\nRECIPE LAMP 2026-01-01 BOLT 4") == "OK imported\nOK added"
    scenario()
  })
}

fn is_charged_once() -> Bool {
  send("ana", "ENTRY E1").contains("exported=60 scrapped=0 remaining=40")
}

test "when two clerks seal shipments that need the same parts, only one succeeds" {
  with_stocked_server(() => {
    seals = [("ana", prepare_shipment("ana", "S1")), ("luis", prepare_shipment("luis", "S2"))]
    replies = simulate(only: [], () => tasks.map(seals, ((clerk, seal)) => send(clerk, seal)))
    expect replies.count(reply => last_line(reply) == "OK sealed") == 1
    expect replies.count(reply => reply.starts_with("ERR shortage")) == 1
    expect is_charged_once()
  })
}

test "when two clerks seal the same shipment, it's charged once and signed by the one who did" {
  with_stocked_server(() => {
    seal = prepare_shipment("ana", "S1")
    replies = simulate(only: [], () => tasks.map(["ana", "luis"], clerk => send(clerk, seal)))
    (winner, refusal) = if last_line(replies[0]) == "OK sealed" {
      ("ana", replies[1])
    } else {
      ("luis", replies[0])
    }

    expect refusal.starts_with("ERR stage S1 is sealed")
    expect send("ana", "SHOW S1").contains(" by={winner}\n")
    expect is_charged_once()
  })
}

test "when a seal races a void, the entry is either drawn on or gone" {
  with_stocked_server(() => {
    seal = prepare_shipment("ana", "S1")
    (sealed, voided) = simulate(only: [], () => {
      tasks.all(() => send("ana", seal), () => send("luis", "VOID E1"))
    })

    if voided == "OK voided" {
      expect sealed.starts_with("ERR shortage")
    } else {
      expect voided.starts_with("ERR drawn") and last_line(sealed) == "OK sealed"
    }
  })
}

test "when a seal races another clerk's explanation, it's refused or has the reviewed one" {
  with_stocked_server(() => {
    _ = send("ana", "OPEN S1 2026-06-01\nBATCH S1 LAMP 2026-03-01 26\nMATCH S1")
    expect send("ana", "EXPLAIN S1 LAMP 2026-03-01 BOLT 4 domestic Peña") == "OK resolving"
    seal = seal_request("S1", send("ana", "MATCH S1"))
    (replaced, sealed) = simulate(
      only: [],
      () => tasks.all(
        () => send("luis", "EXPLAIN S1 LAMP 2026-03-01 BOLT 4 other found\nMATCH S1"),
        () => send("ana", seal),
      ),
    )

    if last_line(sealed) == "OK sealed" {
      expect sealed.contains("BOLT 4 cause=domestic by=ana note=Peña\n")
      expect replaced.starts_with("ERR stage S1 is sealed")
    } else {
      expect sealed.starts_with("ERR stage S1 is resolving") or sealed.starts_with("ERR changed")
      expect last_line(replaced).starts_with("OK ready")
      expect send("ana", "ENTRY E1").contains("remaining=100")
    }
  })
}

test "a shortage and its explanation survive a power failure, and so does the declaration" {
  with_stocked_server(() => {
    _ = send("ana", "OPEN S1 2026-06-01\nBATCH S1 LAMP 2026-03-01 26\nMATCH S1")
    expect send("luis", "EXPLAIN S1 LAMP 2026-03-01 BOLT 4 domestic Peña") == "OK resolving"
    restart()
    declaration = match_and_seal("S1")
    expect declaration.contains("BOLT 4 cause=domestic by=luis note=Peña")

    restart()
    expect send("ana", "SHOW S1") == declaration
  })
}

test "a seal that's still being saved when its clerk reconnects isn't charged again" {
  with_stocked_server(() => {
    seal = prepare_shipment("ana", "S1")
    set_disk_fault(:slow(2s))
    expect write_bytes("ana", "{seal}\n", 100ms).bytes().is_empty()

    reconnect("ana")
    expect last_line(send("ana", "SHOW S1")) == "OK ready"
    expect send("ana", seal).starts_with("ERR stage S1 is sealed")
    expect last_line(send("ana", "SHOW S1")) == "OK sealed"
    expect is_charged_once()
  })
}

// What the server says of E1 and S1, apart from the row with the time of the seal.
fn seal_records() -> Text {
  reply = send("ana", "ENTRY E1") + "\n" + send("ana", "SHOW S1")
  reply.lines().filter(row => not row.starts_with("DECLARATION S1 ")).join("\n")
}

const before_sealing = """
  ENTRY E1 BOLT date=2026-01-10 deadline=2027-07-10 arrived=100 exported=0 scrapped=0 remaining=100
  OK end
  SHIPMENT S1 export=2026-06-01
  BATCH LAMP 2026-03-01 units=15
  OK ready
  """

const after_sealing = """
  ENTRY E1 BOLT date=2026-01-10 deadline=2027-07-10 arrived=100 exported=60 scrapped=0 remaining=40
  OK end
  SHIPMENT S1 export=2026-06-01
  BATCH LAMP 2026-03-01 units=15 recipe=2026-01-01
  NEED BOLT used=60 scrap=0
  DRAW E1 date=2026-01-10 exported=60 scrapped=0
  TOTAL E1 BOLT exported=60 scrapped=0
  OK sealed
  """

test "whatever fails, a seal happens whole or not at all, and a confirmed one is kept" {
  with_stocked_server(() => {
    seal = prepare_shipment("ana", "S1")
    expect_whole_or_nothing(seal, "OK sealed", seal_records, before_sealing, after_sealing)
  })
}

// ## Clearing

test "when two clerks clear the same parts, or use the same name, only one succeeds" {
  with_stocked_server(() => {
    (second, code) =
      each(("D2 returned 2026-06-01 E1 60", "excess"), ("D1 returned 2026-06-01 E1 60", "exists"))
    requests = [("ana", "CLEAR D1 returned 2026-06-01 E1 60"), ("luis", "CLEAR {second}")]
    replies = simulate(only: [], () => tasks.map(requests, ((clerk, line)) => send(clerk, line)))
    expect replies.count(reply => last_line(reply) == "OK cleared") == 1
    expect replies.count(reply => reply.starts_with("ERR {code} ")) == 1
    expect is_charged_once()
  })
}

test "when a seal races a clearance of the same parts, only one gets them" {
  with_stocked_server(() => {
    seal = prepare_shipment("ana", "S1")
    (sealed, cleared) = simulate(only: [], () => {
      tasks.all(() => send("ana", seal), () => send("luis", "CLEAR D1 duty_paid 2026-06-01 E1 41"))
    })

    entry = send("ana", "ENTRY E1")
    if last_line(sealed) == "OK sealed" {
      expect cleared.starts_with("ERR excess")
      expect figures(entry, from: "arrived") == "arrived=100 exported=60 scrapped=0 remaining=40"
    } else {
      expect sealed.starts_with("ERR shortage") and last_line(cleared) == "OK cleared"
      expect figures(entry, from: "arrived")
        == "arrived=100 exported=0 scrapped=0 remaining=100 paid=41 open=59"
    }
  })
}

test "when a clearance races a void, the entry is either named or gone" {
  with_stocked_server(() => {
    clear = "CLEAR D1 duty_paid 2026-06-01 E1 1"
    (cleared, voided) = simulate(only: [], () => {
      tasks.all(() => send("ana", clear), () => send("luis", "VOID E1"))
    })

    if voided == "OK voided" {
      expect cleared.starts_with("ERR missing") and send("ana", "CLEARANCES") == "OK end"
    } else {
      expect voided.starts_with("ERR drawn") and last_line(cleared) == "OK cleared"
    }
  })
}

test "when two clerks reverse the same clearance, it's given back once, by the one who did" {
  with_stocked_server(() => {
    _ = send("ana", "CLEAR D1 returned 2026-06-01 E1 30\nCLEAR D2 returned 2026-06-01 E1 60")
    replies = simulate(only: [], () => {
      tasks.map(["ana", "luis"], clerk => send(clerk, "REVERSE D1 typed twice"))
    })

    expect replies.sorted() == ["ERR stage D1 is already reversed", "OK reversed"]
    winner = if replies[0] == "OK reversed" { "ana" } else { "luis" }
    expect send("ana", "CLEARANCE D1").contains("\nREVERSED by={winner} ")
    expect is_charged_once()
  })
}

// What the server says of the two entries and the clearance in the tests below.
fn clearance_records() -> Text {
  ["LEDGER E1", "LEDGER E2", "CLEARANCE D1"].map(request => send("ana", request)).join("\n")
}

const import_wire = "IMPORT E2 WIRE 9 2026-01-10 2026-05-31"
const clear_both = "CLEAR D1 duty_paid 2026-06-01 E2 9 E1 60"

const before_clearing = """
  ENTRY E1 BOLT date=2026-01-10 deadline=2027-07-10 arrived=100 exported=0 scrapped=0 remaining=100
  OK end
  ENTRY E2 WIRE date=2026-01-10 deadline=2026-05-31 arrived=9 exported=0 scrapped=0 remaining=9
  OK end
  ERR missing there is no clearance D1
  """

const after_clearing = """
  ENTRY E1 BOLT date=2026-01-10 deadline=2027-07-10 arrived=100 exported=0 scrapped=0 remaining=100 paid=60 open=40
  CLEARED D1 kind=duty_paid date=2026-06-01 quantity=60 late=0
  OK end
  ENTRY E2 WIRE date=2026-01-10 deadline=2026-05-31 arrived=9 exported=0 scrapped=0 remaining=9 paid=9 open=0
  CLEARED D1 kind=duty_paid date=2026-06-01 quantity=9 late=1
  OK end
  CLEARANCE D1 kind=duty_paid date=2026-06-01 by=ana
  LINE E2 WIRE quantity=9 late=1
  LINE E1 BOLT quantity=60 late=0
  OK cleared
  """

const after_reversing = """
  ENTRY E1 BOLT date=2026-01-10 deadline=2027-07-10 arrived=100 exported=0 scrapped=0 remaining=100
  CLEARED D1 kind=duty_paid date=2026-06-01 quantity=60 late=0 reversed
  OK end
  ENTRY E2 WIRE date=2026-01-10 deadline=2026-05-31 arrived=9 exported=0 scrapped=0 remaining=9
  CLEARED D1 kind=duty_paid date=2026-06-01 quantity=9 late=1 reversed
  OK end
  CLEARANCE D1 kind=duty_paid date=2026-06-01 by=ana
  LINE E2 WIRE quantity=9 late=1
  LINE E1 BOLT quantity=60 late=0
  REVERSED by=ana note=wrong entry
  OK reversed
  """

test "whatever fails, a clearance happens whole or not at all, and a confirmed one is kept" {
  with_stocked_server(() => {
    expect send("ana", import_wire) == "OK imported"
    expect_whole_or_nothing(
      clear_both,
      "OK cleared",
      clearance_records,
      before_clearing,
      after_clearing,
    )
  })
}

test "whatever fails, a reversal happens whole or not at all, and a confirmed one is kept" {
  with_stocked_server(() => {
    expect last_line(send("ana", "{import_wire}\n{clear_both}")) == "OK cleared"
    expect_whole_or_nothing(
      "REVERSE D1 wrong entry",
      "OK reversed",
      clearance_records,
      after_clearing,
      after_reversing,
    )
  })
}

test "a ledger is the same after a power failure" {
  with_factory(() => {
    send_all([
      "CLEAR D3 duty_paid 2026-06-25 E2 7",
      "CLEAR D2 destroyed 2026-06-01 E2 2",
      "CLEAR D1 returned 2026-06-01 E2 5",
      "CLEAR D4 transferred 2026-04-01 E2 20",
      "REVERSE D2 typed twice",
    ])
    _ = match_and_seal("S1")
    ledger = send("ana", "LEDGER E2")
    expect ledger.lines().size == 7

    restart()
    expect send("ana", "LEDGER E2") == ledger
  })
}

// ## Amending

const bolts_as_imported = "ENTRY E1 BOLT date=2026-01-10 deadline=2027-07-10 arrived=100"

test "when an amendment races a seal that it contradicts, only one succeeds" {
  with_stocked_server(() => {
    seal = prepare_shipment("ana", "S1")
    (values, code) = each(("59 2026-01-10", "excess"), ("100 2026-03-02", "dates"))
    (sealed, amended) = simulate(only: [], () => {
      tasks.all(() => send("ana", seal), () => send("luis", "AMEND E1 {values} 2027-07-10"))
    })

    entry = send("ana", "ENTRY E1")
    if last_line(sealed) == "OK sealed" {
      expect amended.starts_with("ERR {code} ")
      expect entry == "{bolts_as_imported} exported=60 scrapped=0 remaining=40\nOK end"
    } else {
      expect sealed.starts_with("ERR shortage") and last_line(amended) == "OK amended"
      expect entry.lines()[0] == amended.lines()[0] and entry.contains(" exported=0 ")
    }
  })
}

test "when an amendment races a clearance that it contradicts, only one succeeds" {
  with_stocked_server(() => {
    (values, code) = each(("59 2026-01-10", "excess"), ("100 2026-06-02", "dates"))
    requests = [
      ("ana", "CLEAR D1 duty_paid 2026-06-01 E1 60"),
      ("luis", "AMEND E1 {values} 2027-07-10"),
    ]
    replies = simulate(only: [], () => tasks.map(requests, ((clerk, line)) => send(clerk, line)))
    expect replies.count(reply => last_line(reply).starts_with("OK ")) == 1
    expect replies.count(reply => reply.starts_with("ERR {code} ")) == 1
  })
}

test "when an amendment races a seal that it allows, neither undoes the other" {
  with_stocked_server(() => {
    seal = prepare_shipment("ana", "S1")
    _ = simulate(only: [], () => {
      tasks.all(() => send("ana", seal), () => send("luis", "AMEND E1 1000 2026-01-10 2027-07-10"))
    })

    expect send("ana", "ENTRY E1").contains(" arrived=1000 exported=60 scrapped=0 remaining=940\n")
  })
}

const after_amending = """
  ENTRY E1 BOLT date=2026-01-10 deadline=2027-07-10 arrived=100 exported=0 scrapped=0 remaining=100 paid=60 open=40
  CLEARED D1 kind=duty_paid date=2026-06-01 quantity=60 late=0
  OK end
  ENTRY E2 WIRE date=2026-01-12 deadline=2026-05-29 arrived=90 exported=0 scrapped=0 remaining=90 paid=9 open=81
  CLEARED D1 kind=duty_paid date=2026-06-01 quantity=9 late=3
  OK end
  CLEARANCE D1 kind=duty_paid date=2026-06-01 by=ana
  LINE E2 WIRE quantity=9 late=3
  LINE E1 BOLT quantity=60 late=0
  OK cleared
  """

test "whatever fails, an amendment happens whole or not at all, and a confirmed one is kept" {
  with_stocked_server(() => {
    expect last_line(send("ana", "{import_wire}\n{clear_both}")) == "OK cleared"
    amend = "AMEND E2 90 2026-01-12 2026-05-29"
    expect_whole_or_nothing(amend, "OK amended", clearance_records, after_clearing, after_amending)
  })
}

test "an accepted amendment survives a power failure, and a refused one leaves no trace" {
  with_factory(() => {
    _ = match_and_seal("S1")
    expect last_line(send("ana", "AMEND E1 1000 2026-01-12 2026-06-10")) == "OK amended"
    expect send("ana", "AMEND E1 500 2026-03-02 2026-06-11").starts_with("ERR dates")

    restart()
    expect send("ana", "LEDGER E1\nENTRY E3") == """
      ENTRY E1 BOLT date=2026-01-12 deadline=2026-06-10 arrived=1000 exported=40 scrapped=0 remaining=960
      DECLARED S1 date=2026-06-01 exported=40 scrapped=0
      OK end
      ENTRY E3 BOLT date=2026-02-01 deadline=2027-02-01 arrived=50 exported=0 scrapped=0 remaining=50
      OK end
      """
  })
}

test "an entry can be moved past a reversed clearance, whose record stays" {
  with_factory(() => {
    send_all([
      "IMPORT E4 BOLT 100 2026-01-05 2027-06-10",
      "CLEAR D1 returned 2026-01-15 E4 10",
      "REVERSE D1 wrong entry",
    ])
    row = "ENTRY E4 BOLT date=2026-10-01 deadline=2027-06-10"
      + " arrived=100 exported=0 scrapped=0 remaining=100"
    expect send("ana", "AMEND E4 100 2026-10-01 2027-06-10") == "{row}\nOK amended"

    restart()
    expect send("ana", "LEDGER E4").lines()
      == [row, "CLEARED D1 kind=returned date=2026-01-15 quantity=10 late=0 reversed", "OK end"]
    expect send("ana", "MATCH S1").contains("\nDRAW E1 date=2026-01-10 exported=40 scrapped=0\n")
    expect send("ana", "VOID E4") == "ERR drawn clearance D1 names E4"
  })
}
