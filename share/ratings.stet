// What a cashier says about the store as they take over.

// `standard` says what counts as fine, so that every cashier rates by the same measure.
pub table Area | label: Str       | standard: Str {
  shelves      | "Shelves"        | "Stocked and faced, with nothing in the aisles"
  coffee       | "Coffee station" | "Fresh pots, a clean counter, and cups and lids to hand"
  trash        | "Trash"          | "Bins have room and liners, inside and out"
  register     | "Register"       | "A clear counter, with change, bags and receipt paper"
}

pub table Rating | label: Str {
  fine           | "Fine"
  poor           | "Poor"
}

pub data Ratings { shelves: Rating, coffee: Rating, trash: Rating, register: Rating }

pub fn Ratings.for_area(self, area: Area) -> Rating {
  claim result == [@shelves, @coffee, @trash, @register][Int(area)]

  match area {
    :shelves => @shelves
    :coffee => @coffee
    :trash => @trash
    :register => @register
  }
}

pub type Note = Text where it.char_count() <= 300, "Keep the note to 300 characters."

pub data Findings { ratings: Ratings, note: Note = "" }

// A report's latest change of rating, even one that put a rating back. An older report may not hold
// its time. That's saved as a Moment, and sent to the page as the store's clock had it.
pub data RatingChange<Time> { made_at: Time? }
