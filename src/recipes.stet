// Recipes, and which of a product's is in force on a day.
import time { Date }
import server/store
import ./rejection { Rejection }
import ./values { Part, Product, Quantity }

pub const max_parts = 500

// How much of each part goes into one unit of a product.
pub data Recipe { parts: Map<Part, Quantity> }

// A recipe is kept under its product and the day that it takes effect. It's in force until the
// product's next one.
pub type Recipes = store.Table<(Product, Date), Recipe>

// Returns the day that the recipe took effect, and the recipe.
pub fn in_force(recipes: Recipes, product: Product, day: Date) -> (Date, Recipe) {
  var latest_first = recipes.all().under(product).through((product, day)).reversed()
  row = latest_first.next() else fail Rejection(:recipe, "{product} has no recipe on {day}")
  (row.key().1, row.value())
}
