// The text of replies.
import time { Date }
import ./entries { Entry }
import ./recipes { Recipe }
import ./values { Amount }

// The client gets the rows, and then "OK" and the summary.
pub data Reply { rows: List<Text> = [], summary: Text }

pub fn Reply.new(take summary: Text) -> Reply { Reply { summary } }

pub fn amount(value: Amount) -> Text { value.text().without_trailing_zeros() }

pub fn entry_row(entry: Entry) -> Text {
  "ENTRY {entry.id} {entry.part} date={entry.date} deadline={entry.deadline}"
    + " arrived={amount(entry.arrived)} exported={amount(entry.exported)}"
    + " scrapped={amount(entry.scrapped)} remaining={amount(entry.remaining)}"
}

pub fn deadline_row(entry: Entry, day: Date) -> Text {
  days = time.days_between(day, entry.deadline)
  "{if days < 0 { "OVERDUE" } else { "NEARING" }} {entry.id} {entry.part}"
    + " deadline={entry.deadline} days={days} remaining={amount(entry.remaining)}"
}

pub fn recipe_rows(recipe: Recipe) -> List<Text> {
  recipe.parts.map((part, each) => "PART {part} each={amount(each)}")
}
