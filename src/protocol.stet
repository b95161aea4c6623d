// Parses a line into a request. README.md lists the commands.
import time { Date }
import ./entries { Entry }
import ./rejection { Rejection }
import ./values { EntryId, Part }
import ./words { Words, expected }

pub type Request = query(Query) | command(Command) | quit

// A cursor is empty for a list's first page.
pub type Query =
  | entry(id: EntryId)
  | entries(cursor: Text)
  | stock(part: Part, cursor: Text)
  | deadlines(day: Date, cursor: Text)

pub type Command = | add_entry(entry: Entry)

// Returns the token, or none if the line isn't a LOGIN.
pub fn parse_login(line: [u8]) -> Text? {
  var words = Words(try line.utf8())
  if words.next().upper_ascii() != "LOGIN" { return none }
  token = words.next()
  if words.is_empty() { token } else { none }
}

pub fn parse(line: [u8]) -> Request {
  var words = Words(line.utf8() else fail Rejection(:unknown, "a request has to be UTF-8"))
  request: Request = match words.next().upper_ascii() {
    "IMPORT" => :command(:add_entry(parse_entry(edit words)))
    "ENTRY" => :query(:entry(words.entry()))
    "ENTRIES" => :query(:entries(words.next()))
    "STOCK" => :query(:stock(words.part(), words.next()))
    "DEADLINES" => :query(:deadlines(words.date(), words.next()))
    "QUIT" => :quit
    else => fail Rejection(:unknown, "there is no such command")
  }

  if not words.is_empty() { fail expected("the end of the line") }
  request
}

fn parse_entry(edit words: Words) -> Entry {
  Entry(words.entry(), words.part(), words.positive_quantity(), words.date(), words.date())
}
