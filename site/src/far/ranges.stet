// How the mountains of the far ranges are numbered, and what a link calls them.

pub const last_number = 999

pub type Number = Int where 1 <= it <= last_number

pub table FarSize | label: Str | loose_layers: Str {
  hill            | "Hill"     | "3"
  fell            | "Fell"     | "4 or 5"
  peak            | "Peak"     | "6"
}

pub data Far { size: FarSize, number: Number }

pub fn Far.label(self) -> Text { "{@size.label} {@number}" }

// What a link and a saved game know it by.
pub fn Far.slug(self) -> Text { "{@size.name}-{@number}" }

pub fn all_of(size: FarSize) -> List<Far> {
  List.filled_by(last_number, index => Far { size, number: index + 1 })
}

pub fn read_number(digits: Str) -> Number? { Number.of(try digits.bytes.parse_digits(10)) }

pub fn Far.from_slug(slug: Str) -> Far? {
  claim if result is some(far) { far.slug() == slug }

  (size, some(digits)) = slug.cut('-') else return none
  far = Far { size: try FarSize.from_name(size), number: try read_number(digits) }
  if far.slug() == slug { far } else { none }
}

// The first mountain of this size, from `start` on and going round after the last, that's wanted.
pub fn first_from(size: FarSize, start: Number, is_wanted: fn(Far) -> Bool) -> Far? {
  for step in 0..last_number {
    far = Far { size, number: (start - 1 + step) % last_number + 1 }
    if is_wanted(far) { return far }
  }

  none
}
