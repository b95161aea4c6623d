// The requests that only read.
import ./listings { WarningDays }
import ./protocol { Query }
import ./recipes
import ./replies { Reply }
import ./state { State }

pub fn run(state: State, query: Query, warning_days: WarningDays) -> Reply {
  match query {
    :entry(id) => listing([replies.entry_row(state.entry(id))])
    :entries(cursor) => listing(listings.all_entries(state, cursor))
    :stock(part, cursor) => listing(listings.stock(state, part, cursor))
    :deadlines(day, cursor) => listing(listings.deadlines(state, day, warning_days, cursor))
    :parts(product, day) => {
      (since, recipe) = recipes.in_force(state.recipes, product, day)
      Reply { rows: replies.recipe_rows(recipe), summary: "recipe={since}" }
    }
  }
}

fn listing(take rows: List<Text>) -> Reply { Reply { rows, summary: "end" } }
