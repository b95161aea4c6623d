// Parses a line into a request. README.md lists the commands.
import ./entries { Entry }
import ./rejection { Rejection }
import ./values { EntryId }
import ./words { Words, expected }

pub type Request = query(Query) | command(Command) | quit

pub type Query = | entry(id: EntryId)

pub type Command = | add_entry(entry: Entry)

// Returns the token, or none if the line isn't a LOGIN.
pub fn parse_login(line: [u8]) -> Text? {
  var words = Words(try line.utf8())
  if words.next().upper_ascii() != "LOGIN" { return none }
  token = words.next()
  if words.is_empty() { token } else { none }
}

pub fn parse(line: [u8]) -> Request {
  var words = Words(line.utf8() else fail Rejection(:unknown, "a request has to be UTF-8"))
  request: Request = match words.next().upper_ascii() {
    "IMPORT" => :command(:add_entry(parse_entry(edit words)))
    "ENTRY" => :query(:entry(words.entry()))
    "QUIT" => :quit
    else => fail Rejection(:unknown, "there is no such command")
  }

  if not words.is_empty() { fail expected("the end of the line") }
  request
}

fn parse_entry(edit words: Words) -> Entry {
  Entry(words.entry(), words.part(), words.positive_quantity(), words.date(), words.date())
}
