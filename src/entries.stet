// The account of one import entry. Other modules can't write its fields.
import time { Date }
import server/store
import ./clearances { Kind }
import ./rejection { Rejection }
import ./values { EntryId, Part, Quantity }

pub type Entry {
  pub readonly id: EntryId,
  pub readonly part: Part,
  pub readonly date: Date,
  pub readonly deadline: Date,  // the last day on which its parts may be exported
  pub readonly arrived: Quantity,
  pub readonly exported: Quantity,
  pub readonly scrapped: Quantity,
  pub readonly remaining: Quantity,
  pub readonly paid: Quantity = 0,  // how much of what remains has had its duty paid
}
  // **Balance.** Everything that arrived is accounted for.
  claim @exported + @scrapped + @remaining == @arrived
  claim @paid <= @remaining

pub Entry is store.Row

// An entry that nothing has drawn on.
pub type NewEntry = Entry where it.remaining == it.arrived and it.paid == 0

pub fn Entry.new(id: EntryId, part: Part, arrived: Quantity, date: Date, deadline: Date) -> Entry {
  claim succeeds == (date <= deadline)
  claim if succeeds { result.arrived == arrived and result.open() == arrived }

  check_deadline(date, deadline)
  Entry { id, part, date, deadline, arrived, exported: 0, scrapped: 0, remaining: arrived }
}

// What a clerk should have typed when they imported an entry.
pub data Amendment { arrived: Quantity, date: Date, deadline: Date } where date <= deadline

pub fn Amendment.new(arrived: Quantity, date: Date, deadline: Date) -> Amendment {
  check_deadline(date, deadline)
  Amendment { arrived, date, deadline }
}

fn check_deadline(date: Date, deadline: Date) {
  if deadline < date {
    fail Rejection(:dates, "the deadline is before the entry's date")
  }
}

// Shipments and clearances take only from this.
pub fn Entry.open(self) -> Quantity { @remaining - @paid }

// What shipments and clearances have taken so far.
pub fn Entry.taken(self) -> Quantity { @exported + @scrapped + @paid }

pub fn Entry.is_eligible(self, part: Part, built: Date, export_date: Date) -> Bool {
  @part == part and @date <= built and export_date <= @deadline
}

// Entries with the same date go by their names.
pub fn Entry.is_older_than(self, other: Entry) -> Bool {
  @date < other.date or (@date == other.date and @id < other.id)
}

// Whether this is `was`, charged that many more millionths and otherwise the same.
pub spec fn Entry.is_charged_version_of(self, was: Entry, exported: Int, scrapped: Int) -> Bool {
  (@id, @part, @date, @deadline, @arrived, @paid)
      == (was.id, was.part, was.date, was.deadline, was.arrived, was.paid)
    and @exported.units == was.exported.units + exported
    and @scrapped.units == was.scrapped.units + scrapped
}

pub fn Entry.charge(edit self, exported: Quantity, scrapped: Quantity) {
  require exported + scrapped <= @open()
  proved require exported + scrapped <= @open()
  claim @exported == old @exported + exported and @scrapped == old @scrapped + scrapped
  claim @arrived == old @arrived and @paid == old @paid

  @exported += exported
  @scrapped += scrapped
  @remaining -= exported + scrapped
}

pub fn Entry.clear(edit self, kind: Kind, quantity: Quantity) {
  require quantity <= @open()
  proved require quantity <= @open()

  match kind {
    :returned | :transferred => @charge(quantity, 0)
    :destroyed => @charge(0, quantity)
    :duty_paid => @paid += quantity
  }
}

// Gives back what `clear` took.
pub fn Entry.restore(edit self, kind: Kind, quantity: Quantity) {
  match kind {
    :returned | :transferred => {
      @exported -= quantity
      @remaining += quantity
    }
    :destroyed => {
      @scrapped -= quantity
      @remaining += quantity
    }
    :duty_paid => @paid -= quantity
  }
}

pub fn Entry.amend(edit self, amendment: Amendment) {
  require @taken() <= amendment.arrived
  proved require @taken() <= amendment.arrived

  @date = amendment.date
  @deadline = amendment.deadline
  @arrived = amendment.arrived
  @remaining = amendment.arrived - @exported - @scrapped
}

// How many days after the deadline `day` is, or 0 if it's in time.
pub fn Entry.days_late(self, day: Date) -> Int { max(time.days_between(@deadline, day), 0) }
