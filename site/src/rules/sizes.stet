// Children's sizes in the European way, where a size is the greatest height that it fits, in
// centimeters. Heights are in millimeters.

const smallest = 50
const largest = 176
const step = 6

// Sizes are 6 cm apart, and each can be worn a little large, so neighbors overlap by 2 cm.
const room_to_grow = 80

pub type ClothesSize = Int where smallest <= it <= largest and (it - smallest) % step == 0

pub const all_sizes: List<ClothesSize> =
  List.filled_by((largest - smallest) / step + 1, i => ClothesSize(smallest + i * step))

pub fn tallest_for(size: ClothesSize) -> Int { size * 10 }

pub fn shortest_for(size: ClothesSize) -> Int { size * 10 - room_to_grow }

pub fn fits(size: ClothesSize, height: Int) -> Bool {
  claim result == (size * 10 - 80 <= height <= size * 10)

  shortest_for(size) <= height <= tallest_for(size)
}

// Returns the smallest size that fits, or none for a height that's off the scale.
pub fn size_for(height: Int) -> ClothesSize? {
  claim if result is some(size) { fits(size, height) }

  all_sizes.first_where(size => fits(size, height))
}

// The age that's usually on the label, for those who shop by age.
pub fn age_label(size: ClothesSize) -> Text {
  match size {
    50 => "newborn"
    56 => "0–1 months"
    62 => "1–3 months"
    68 => "3–6 months"
    74 => "6–9 months"
    80 => "9–12 months"
    86 => "12–18 months"
    92 => "18–24 months"
    else => {
      years = (size - 80) / step
      "{years - 1}–{years} years"
    }
  }
}
