// Recipes, and which of a product's is in force on a day.
import time { Date }
import server/store
import ./rejection { Rejection }
import ./values { Part, Product, Quantity }

pub const max_parts = 500

// How much of each part goes into one unit of a product.
pub data Recipe { parts: Map<Part, Quantity> }

// A recipe is kept under its product and the day that it takes effect. It's in force until the
// product's next one.
pub type Recipes = store.Table<(Product, Date), Recipe>

// Returns the day that the recipe took effect, and the recipe.
pub fn in_force(recipes: Recipes, product: Product, day: Date) -> (Date, Recipe) {
  claim if succeeds {
    result.0 <= day
      and recipes.row((product, result.0)) is some(recipe)
      and identical(recipe, result.1)
  }

  // Any recipe that had taken effect by then is that one, or was superseded by it.
  claim every since: Date {
    if since <= day and recipes.row((product, since)) is not none { succeeds and since <= result.0 }
  }

  begun = recipes.all().under(product).keys().filter(key => key.1 <= day)
  latest =
    begun.max_by(key => key.1) else fail Rejection(:recipe, "{product} has no recipe on {day}")
  (latest.1, recipes.get(latest) else panic("its key was just listed"))
}
