// Why a request was refused. The client gets "ERR", the code's name and the message.

pub data Rejection { code: Code, message: Text }

pub type Code =
  | unknown   // There's no such command.
  | syntax    // An argument is missing, malformed or out of range.
  | missing   // Nothing has that name.
  | exists    // Something already has that name.
  | drawn     // A sealed declaration draws on the entry, or a clearance names it.
  | dates     // Two dates are in the wrong order.
  | recipe    // No recipe is in force, or the scrap is of a part that isn't in the recipe.
  | stage     // The shipment's stage doesn't allow that, or the clearance is already reversed.
  | empty     // The shipment has no batches.
  | mismatch  // The explanation isn't for the quantity that's short.
  | shortage  // A shortage has no explanation.
  | changed   // The figures aren't those that the clerk reviewed.
  | excess    // A clearance takes more than is open, or an amendment gives less than was taken.
  | limit     // Something would be larger than the server allows.
  | down      // The store failed, and nothing was changed.
  | unsure    // The store failed, and the change may have been saved.

pub fn Rejection.new(code: Code, take message: Text) -> Rejection { Rejection { code, message } }
