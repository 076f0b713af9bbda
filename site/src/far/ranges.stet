// How the mountains of the far ranges are numbered, and what a link calls them.

pub const last_number = 999

pub type Number = Int where 1 <= it <= last_number

pub table FarSize | label: Str | loose_layers: Str {
  hill            | "Hill"     | "3"
  fell            | "Fell"     | "4 or 5"
  peak            | "Peak"     | "6"
}

pub data Far { size: FarSize, number: Number }

pub fn Far.label(self) -> Text { "{@size.label} {@number}" }

// What a link and a saved game know it by.
pub fn Far.slug(self) -> Text { "{@size.name}-{@number}" }

pub fn read_number(digits: Str) -> Number? { Number.of(try digits.bytes.parse_digits(10)) }

pub fn Far.from_slug(slug: Str) -> Far? {
  claim if result is some(far) { far.slug() == slug }

  (size, some(digits)) = slug.cut('-') else return none
  far = Far { size: try FarSize.from_name(size), number: try read_number(digits) }
  if far.slug() == slug { far } else { none }
}

// How far `number` comes after `after`, going round. A number is a whole round from itself.
spec fn steps_between(after: Int, number: Int) -> Int {
  if after < number { number - after } else { last_number - after + number }
}

// The next number that isn't rebuilt, going round after the last.
pub fn next_unbuilt(after: Number, rebuilt: Set<Int>) -> Number? {
  claim if result is some(next) { not rebuilt.has(next) }
  claim every number in 1..=last_number {
    rebuilt.has(number)
      or (result is some(next) and steps_between(after, next) <= steps_between(after, number))
  }

  for step in 0..last_number {
    invariant every number in 1..=last_number {
      rebuilt.has(number) or steps_between(after, number) > step
    }

    next = (after + step) % last_number + 1
    if not rebuilt.has(next) { return next }
  }

  none
}

pub fn lowest_unbuilt(rebuilt: Set<Int>) -> Number? {
  claim if result is some(lowest) { not rebuilt.has(lowest) }
  claim every number in 1..=last_number {
    rebuilt.has(number) or (result is some(lowest) and lowest <= number)
  }

  next_unbuilt(last_number, rebuilt)
}
