// Chooses where a long name breaks into two lines.

// The places on one line of a name.
pub const most_letters = 12

// The position of the space or the hyphen that the second line comes after, or none for one line.
pub fn break_in(places: [Char]) -> Int? {
  claim if result is some(at) { 0 <= at < places.size and may_break(places, at) }
  claim (result is none)
    == (places.size <= 12 or not any at in 0..places.size { may_break(places, at) })

  // No letter is cut off if some break would keep them all.
  claim if result is some(at) and places.size - at - 1 > 12 {
    every other in 0..places.size { not may_break(places, other) or places.size - other - 1 > 12 }
  }

  if places.size <= most_letters { return none }
  breaks = List
    .filled_by(places.size, at => Int(at))
    .filter(at => places[at] is ' ' | '-' and first_line_size(places, at) <= most_letters)
  whole = breaks.filter(at => places.size - at - 1 <= most_letters)
  if whole.is_empty() { return breaks.max() }

  // A space comes before a hyphen, then the more even lines, and then the later break.
  whole.min_by(at => {
    (places[at] != ' ', max(first_line_size(places, at), places.size - at - 1), -at)
  })
}

// A space is dropped, and a hyphen stays.
pub fn first_line_size(places: [Char], break_at: Int) -> Int {
  if places[break_at] == ' ' { break_at } else { break_at + 1 }
}

// The claims have README.md's numbers, so a slip above can't change both.
spec fn may_break(places: [Char], at: Int) -> Bool {
  (places[at] == ' ' and at <= 12) or (places[at] == '-' and at < 12)
}
