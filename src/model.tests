// Compares the server with a slow model of the spec, which takes parts from entries one piece at a
// time. It shares no code with the server, and sees only its replies.
import sim
import ./desk { last_line, seal_request, send, send_all }
import ./state { State }

// Days are in January 2026. With so few of everything, ties and near misses are common.
const parts: List<Text> = ["BOLT", "NUT"]
const products: List<Text> = ["FAN", "LAMP"]

fn date(day: Int) -> Text { "2026-01-{day.zero_pad(2)}" }

data ModelEntry {
  id: Text,
  part: Text,
  day: Int,
  deadline: Int,
  arrived: Int,
  exported: Int = 0,
  scrapped: Int = 0,
}

fn ModelEntry.left(self) -> Int { @arrived - @exported - @scrapped }

// `each` and `scrap` have a number for each of `parts`.
data ModelRecipe { product: Text, since: Int, each: List<Int> }
data ModelBatch { product: Text, built: Int, units: Int, scrap: List<Int> }
data Model { entries: List<ModelEntry> = [], recipes: List<ModelRecipe> = [] }

fn Model.recipe(self, product: Str, day: Int) -> ModelRecipe {
  for since in reverse 1..=day {
    if @recipes.last_where(it => it.product == product and it.since == since) is some(recipe) {
      return recipe
    }
  }

  panic("every product has a recipe from day 1")
}

// Returns false if no entry can supply the piece.
fn Model.take_piece(edit self, part: Str, built: Int, export_day: Int, is_scrap: Bool) -> Bool {
  eligible = @entries.filter(it => {
    it.part == part and it.day <= built and it.deadline >= export_day and it.left() > 0
  })

  oldest = eligible.min_by(it => (it.day, it.id[..])) else return false
  edit entry = @entries.first_where(it => it.id == oldest.id) else panic("it was just found")
  if is_scrap { entry.scrapped += 1 } else { entry.exported += 1 }
  true
}

// Charges the entries, and returns the shortages.
fn Model.ship(edit self, batches: [ModelBatch], export_day: Int) -> List<Text> {
  var shortages = List<Text>()
  for batch in batches.sorted_by(it => (it.built, it.product[..])) {
    recipe = @recipe(batch.product, batch.built)
    for i, part in parts {
      used = recipe.each[i] * batch.units
      var short = 0
      for piece in 0..used + batch.scrap[i] {
        if not @take_piece(part, batch.built, export_day, is_scrap: piece >= used) { short += 1 }
      }

      if short > 0 {
        shortages.push("{batch.product} {date(batch.built)} {part} {short}")
      }
    }
  }

  shortages
}

fn Model.entry_rows(self) -> List<Text> {
  @entries.sorted_by(it => it.id[..]).map(it => {
    "{it.id} {it.part} date={date(it.day)} deadline={date(it.deadline)} arrived={it.arrived}"
      + " exported={it.exported} scrapped={it.scrapped} remaining={it.left()}"
  })
}

fn rows(reply: Str, kind: Str) -> List<Text> {
  reply.lines().filter(row => row.starts_with("{kind} ")).map(row => Text(row[kind.size + 1..]))
}

fn add_entry(edit state: State, edit model: Model) {
  id = "E{Sim.below(9)}-{model.entries.size}"
  part = parts[Sim.below(2)]
  day = 1 + Sim.below(5)
  entry = ModelEntry { id, part, day, deadline: 5 + Sim.below(5), arrived: 1 + Sim.below(20) }
  send_all(edit state, ["IMPORT {id} {part} {entry.arrived} {date(day)} {date(entry.deadline)}"])
  model.entries.push(entry)
}

fn add_recipe(edit state: State, edit model: Model, product: Str, since: Int) {
  each = List.filled_by(2, _ => 1 + Sim.below(3))
  send_all(edit state, ["RECIPE {product} {date(since)} BOLT {each[0]} NUT {each[1]}"])
  model.recipes.push(ModelRecipe { product, since, each })
}

fn draft(edit state: State, id: Str, export_day: Int) -> List<ModelBatch> {
  send_all(edit state, ["OPEN {id} {date(export_day)}"])
  var batches = List<ModelBatch>()
  for _ in 0..=Sim.below(3) {
    batch = ModelBatch {
      product: products[Sim.below(2)],
      built: 1 + Sim.below(5),
      units: 1 + Sim.below(3),
      scrap: List.filled_by(2, _ => Sim.below(3)),
    }

    name = "{id} {batch.product} {date(batch.built)}"
    send_all(edit state, [
      "BATCH {name} {batch.units}",
      "SCRAP {name} BOLT {batch.scrap[0]}",
      "SCRAP {name} NUT {batch.scrap[1]}",
    ])
    batches.retain(it => it.product != batch.product or it.built != batch.built)
    batches.push(batch)
  }

  batches
}

// Takes a shipment through its shortages. Some clerks give up before explaining the last one.
fn ship(edit state: State, edit model: Model, id: Str) {
  export_day = 5 + Sim.below(3)
  batches = draft(edit state, id, export_day)
  var shipped = copy model
  shortages = shipped.ship(batches, export_day)
  expect rows(send(edit state, "MATCH {id}"), "SHORT") == shortages

  for i, shortage in shortages {
    expect last_line(send(edit state, "MATCH {id}"))
      == "OK resolving unexplained={shortages.size - i}"
    if Sim.below(8) == 0 { return }
    send_all(edit state, ["EXPLAIN {id} {shortage} domestic invoice"])
  }

  seal = seal_request(id, send(edit state, "MATCH {id}"))
  declaration = send(edit state, seal)
  expect last_line(declaration) == "OK sealed"
  expect rows(declaration, "EXPLAINED").size == shortages.size
  model = shipped

  // Every deadline is within 30 days.
  listed = rows(declaration, "OVERDUE") + rows(declaration, "NEARING")
  open = model.entries.filter(it => it.left() > 0).sorted_by(it => (it.deadline, it.id[..]))
  expect listed.map(row => Text(row.cut(' ').0)) == open.map(it => it.id)
}

test "the server agrees with a model that draws one piece at a time" (_seed: u64) {
  var state = State {}, model = Model {}
  for product in products { add_recipe(edit state, edit model, product, since: 1) }

  for step in 0..24 {
    match Sim.below(6) {
      0 => ship(edit state, edit model, "S{step}")
      1 => add_recipe(edit state, edit model, products[Sim.below(2)], since: 1 + Sim.below(5))
      else => add_entry(edit state, edit model)
    }

    expect rows(send(edit state, "ENTRIES"), "ENTRY") == model.entry_rows()
  }
}
