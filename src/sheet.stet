// The kinds and prices as a sheet of slots, each with a value that the farmer can type.
import unicode
import ./farm { Farm }
import ./geometry { metre, metres }
import ./kinds { Kind, KindNumber, Refusal, RollMetres, StrainMetres, Strands }
import ./prices { Hardware, Money, Price, money }
import ./spacing { GapLimit }

pub table Field | title: Str       | prompt: Str {
  name          | "Name"           | "1 to 12 characters"
  strands       | "Strands"        | "1 to 50"
  gap_limit     | "Longest gap"    | "0.5 to 100 metres"
  strain_metres | "Longest strain" | "20 to 5,000 whole metres, or nothing to unset it"
  roll_metres   | "Roll"           | "1 to 5,000 whole metres"
  roll_price    | "Per roll"       | price_prompt
  post_price    | "Per line post"  | price_prompt
}

const unset = "unset"
const price_prompt = "0.00 to 99,999.99, or nothing to unset it"

// `new_kind` stands for the name of a kind that's yet to be added.
pub type Slot = of_kind(KindNumber, Field) | price(Hardware) | new_kind

// Where the farmer is on the sheet. There's a row for each kind, and then one for each price.
pub type Sheet {
  row: Size = 0,
  field: Field = :name,
  // The slot that's being typed into.
  pub entry: Slot? = none,
  pub typed: Text = "",
}

pub fn Sheet.new() -> Sheet { Sheet {} }

fn last_row(farm: Farm) -> Size { farm.kinds.numbers().size + Hardware.all.size - 1 }

// Rows can go from under the selection, as when a kind is removed.
fn Sheet.row_in(self, farm: Farm) -> Size { min(@row, last_row(farm)) }

pub fn Sheet.selected(self, farm: Farm) -> Slot {
  (numbers, row) = (farm.kinds.numbers(), @row_in(farm))
  if row < numbers.size {
    :of_kind(numbers[row], @field)
  } else {
    :price(Hardware.all[row - numbers.size])
  }
}

// The selection stops at the sheet's edges.
pub fn Sheet.move(edit self, farm: Farm, right: Int, down: Int) {
  if @selected(farm) is :of_kind(_, _) { @field = Field.all.get(Int(@field) + right) else @field }
  @row = (@row_in(farm) + down).clamp(0, last_row(farm))
}

pub fn Sheet.select_kind(edit self, farm: Farm, number: KindNumber) {
  (@row, @field) = (farm.kinds.numbers().count(other => other < number), :name)
}

pub fn Sheet.open(edit self, slot: Slot) { (@entry, @typed) = (slot, "") }

pub fn Slot.title(self, farm: Farm) -> Text {
  match self {
    :of_kind(number, field) => "{farm.kinds.at(number).name}: {field.title}"
    :price(item) => "{item.title}: Price"
    :new_kind => "New kind: Name"
  }
}

pub fn Slot.prompt(self) -> Str {
  match self {
    :of_kind(_, field) => field.prompt
    :price(_) => price_prompt
    :new_kind => Field.name.prompt
  }
}

pub fn Slot.value(self, farm: Farm) -> Text {
  match self {
    :of_kind(number, field) => field_value(farm.kinds.at(number), field)
    :price(item) => price_value(farm.prices.at(item))
    :new_kind => ""
  }
}

fn field_value(kind: Kind, field: Field) -> Text {
  match field {
    :name => kind.name
    :strands => "{kind.strands}"
    :gap_limit => metres(kind.gap_limit)
    :strain_metres => kind.strain_metres.map(longest => metres(longest * metre)) else unset
    :roll_metres => "{kind.roll_metres.with_commas()} m"
    :roll_price => price_value(kind.roll_price)
    :post_price => price_value(kind.post_price)
  }
}

fn price_value(price: Price?) -> Text {
  if price is some(amount) { money(amount) } else { unset }
}

// Gives the slot the value that was typed.
pub fn Slot.enter(self, edit farm: Farm, typed: Str) {
  claim succeeds or identical(farm, old farm)

  text = unicode.trim(typed)
  match self {
    :of_kind(number, field) => farm.put_kind(number, with_field(farm.kinds.at(number), field, text))
    :price(item) => farm.set_price(item, read_price(text))
    :new_kind => farm.add_kind(text)
  }
}

fn with_field(take kind: Kind, field: Field, text: Str) -> Kind {
  match field {
    :name => kind.name = text
    :strands => kind.strands = read_strands(text) else fail Refusal.bad_strands
    :gap_limit => kind.gap_limit = read_gap(text) else fail Refusal.bad_typed_gap
    :strain_metres => kind.strain_metres = read_strain(text)
    :roll_metres => kind.roll_metres = read_roll(text) else fail Refusal.bad_roll
    :roll_price => kind.roll_price = read_price(text)
    :post_price => kind.post_price = read_price(text)
  }

  kind
}

// Reads a number as a count of its hundredths. Commas may only part its thousands, since 7,50 may
// have been meant as 7.50.
fn read_hundredths(text: Str) -> Int? {
  plain = text.replace(",", "")
  if not plain.bytes.all(byte => byte.is_digit() or byte == '.') { return none }
  if text != plain and (text != plain.with_commas() or text.starts_with("0")) { return none }
  (try Money.read(plain)).units
}

// Returns none unless it's a whole number of steps, each of so many hundredths.
fn read_steps(text: Str, step: Int) -> Int? {
  hundredths = try read_hundredths(text)
  if hundredths % step == 0 { hundredths / step } else { none }
}

fn without_unit(length: Str) -> Str { length.trim_suffix("m").trim() }

fn read_strands(text: Str) -> Strands? { Strands.of(try read_steps(text, 100)) }

fn read_gap(text: Str) -> GapLimit? { GapLimit.of(try read_steps(without_unit(text), 100 / metre)) }

fn read_roll(text: Str) -> RollMetres? { RollMetres.of(try read_steps(without_unit(text), 100)) }

// An empty text unsets the longest strain.
fn read_strain(text: Str) -> StrainMetres? {
  if text.is_empty() { return none }
  whole = read_steps(without_unit(text), 100) else fail Refusal.bad_strain
  StrainMetres.of(whole) else fail Refusal.bad_strain
}

// An empty text unsets the price.
fn read_price(text: Str) -> Price? {
  if text.is_empty() { return none }
  cents = read_hundredths(text) else fail Refusal.bad_price
  Price.of(Money.units(cents)) else fail Refusal.bad_price
}
