// Where staff put a point. The server saves a Place in each of its points.
import ./confirmation { Confirmation }
import ./texts { is_filled_in }

pub type Reason = Text where is_filled_in(it, 1_000), "Give a reason, in up to 1,000 characters."
pub type Place = unsorted | in_theme(theme_id: Text) | set_aside(reason: Reason) | withdrawn

// Where a point was when someone chose to move it, and whether its speaker had changed its words.
pub data Placed { number: Int, place: Place, is_reworded: Bool = false }

// The page makes one of what it shows, and the server compares it with one of what's saved.
// `confirmation` is none unless the point is a record.
pub fn Placed.new(number: Int, take place: Place, confirmation: Confirmation?) -> Placed {
  Placed { number, place, is_reworded: confirmation?.is_reworded == true }
}
