// The kinds of fence that a farm is built with.
import unicode
import ./geometry { metre }
import ./prices { Price }
import ./spacing { GapLimit }

pub const max_kinds = 9

// A kind's number is the key that chooses it. It stays the same when another kind is removed.
pub type KindNumber = Int where 1 <= it <= max_kinds

pub const kind_numbers: List<KindNumber> = [1, 2, 3, 4, 5, 6, 7, 8, 9]

// The kind that a new farm has.
pub const first_kind: KindNumber = 1
pub const first_name = "Fence"

pub type Strands = Int where 1 <= it <= 50
pub type StrainMetres = Int where 20 <= it <= 5000
pub type RollMetres = Int where 1 <= it <= 5000

pub data Kind {
  name: Text,
  strands: Strands = 4,
  gap_limit: GapLimit = 6 * metre,
  // The longest stretch of wire that can be pulled tight.
  strain_metres: StrainMetres? = none,
  roll_metres: RollMetres = 500,
  roll_price: Price? = none,
  // The price of a line post.
  post_price: Price? = none,
}

// The longest strain in a piece of this length. With none set, that's the whole piece.
pub fn Kind.strain_limit(self, length: Size) -> Size {
  if @strain_metres is some(longest) { longest * metre } else { length }
}

// Why a value, or a change to the kinds, is refused.
pub table Refusal  | reason: Str {
  bad_name         | "A name has from 1 to 12 characters."
  unprintable_name | "A name can't have control characters."
  name_taken       | "Another kind has that name."
  bad_strands      | "A fence has from 1 to 50 strands."
  bad_gap          | "The longest gap can be from 0.5 m to 100 m."
  bad_typed_gap    | "The longest gap can be from 0.5 m to 100 m, in steps of 0.1 m."
  bad_strain       | "The longest strain can be from 20 to 5,000 whole metres."
  bad_roll         | "A roll has from 1 to 5,000 whole metres."
  bad_price        | "A price is from 0.00 to 99,999.99, with at most two places."
  too_many_kinds   | "A farm has at most nine kinds of fence."
  no_kind_left     | "A farm needs at least one kind of fence."
}

pub Refusal is Shown {
  fn text(self) -> Text { "{@reason}" }
}

// Characters are counted as a person sees them.
fn fault_in(name: Str) -> Refusal? {
  if name.char_list().any(char => char.is_unsafe_to_print()) { return :unprintable_name }
  is_blank = unicode.display_width(unicode.trim(name)) == 0
  if is_blank or unicode.grapheme_count(name) > 12 { :bad_name } else { none }
}

fn are_alike(one: Kind, other: Kind) -> Bool {
  unicode.name_key(one.name) == unicode.name_key(other.name)
}

// A change that's refused leaves the kinds as they were.
pub type Kinds { pub readonly by_number: Map<KindNumber, Kind> }
  claim @by_number.size >= 1
  claim every number, kind in @by_number {
    every other, there in @by_number { number == other or not are_alike(there, kind) }
  }
  claim every method { succeeds or identical(self, old self) }

// Just one kind, at this number.
pub fn Kinds.of(number: KindNumber, take kind: Kind) -> Kinds {
  if fault_in(kind.name) is some(fault) { fail fault }
  var by_number = Map<KindNumber, Kind>()
  by_number[number] = kind
  Kinds { by_number }
}

pub fn Kinds.new() -> Kinds {
  Kinds { by_number: Map.of_pairs([(first_kind, Kind { name: first_name })]) }
}

pub fn Kinds.has(self, number: KindNumber) -> Bool { @by_number.has(number) }

pub fn Kinds.at(self, number: KindNumber) -> read Kind { @by_number[number] }

// The kinds' numbers, from the lowest up.
pub fn Kinds.numbers(self) -> List<KindNumber> { kind_numbers.filter(number => @has(number)) }

pub fn Kinds.first_number(self) -> KindNumber {
  claim @has(result)

  @numbers().first() else panic("there's always a kind")
}

// Adds or replaces the kind that has this number.
pub fn Kinds.put(edit self, number: KindNumber, take kind: Kind) {
  if fault_in(kind.name) is some(fault) { fail fault }
  if @by_number.any((other, there) => other != number and are_alike(there, kind)) {
    fail Refusal.name_taken
  }

  @by_number[number] = kind
}

// The number that the next kind to be added will have.
pub fn Kinds.free_number(self) -> KindNumber? {
  try kind_numbers.first_where(number => not @has(number))
}

pub fn Kinds.add(edit self, name: Str) {
  @put(@free_number() else fail Refusal.too_many_kinds, Kind { name })
}

pub fn Kinds.remove(edit self, number: KindNumber) {
  if @by_number.size == 1 { fail Refusal.no_kind_left }
  _ = @by_number.swap_remove(number)
}
