// A report, or one of its sections, only counts its contributors if there are this many. With
// fewer, a reader could tell from a named quotation who gave an unnamed one.
pub const fewest_counted = 5
