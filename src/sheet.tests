import ./helpers { two_kinds }

// What the slot shows after this is typed into it, or else why that's refused.
fn after_typing(slot: Slot, typed: Str) -> Text {
  var farm = two_kinds()
  slot.enter(edit farm, typed) catch refusal {
    expect farm == two_kinds()
    return refusal.name
  }

  slot.value(farm)
}

fn in_field(field: Field, typed: Str) -> Text { after_typing(:of_kind(2, field), typed) }

test "a price has at most two places, and no sign" {
  slot = each(Slot.price(:gate), Slot.of_kind(2, :roll_price), Slot.of_kind(2, :post_price))
  expect ["0", "0.00", " 7.5 ", ".5", "99999.99", "99,999.99", "", " "].map(
    typed => after_typing(slot, typed)
  ) == ["0.00", "0.00", "7.50", "0.50", "99,999.99", "99,999.99", "unset", "unset"]
  for typed in [
    "1.234",
    "-5",
    "-0",
    "+5",
    "$5",
    "100000",
    "7,50",
    "0,750",
    "1,0000",
    "1e3",
    ".",
    ",",
    "1.2.3",
    "5 m",
    "9".repeat(30),
  ] {
    expect after_typing(slot, typed) == "bad_price"
  }
}

test "strands, gaps and rolls are held to their ranges" {
  expect ["1", "50"].map(typed => in_field(:strands, typed)) == ["1", "50"]
  expect in_field(:strands, each("0", "51", "2.5", "", "two")) == "bad_strands"
  expect ["0.5", "4.2 m", "100m"].map(typed => in_field(:gap_limit, typed))
    == ["0.5 m", "4.2 m", "100 m"]
  expect in_field(:gap_limit, each("0.4", "100.1", "4.25", "", "m", "4,5")) == "bad_typed_gap"
  expect ["1", "5000", "1,000 m"].map(typed => in_field(:roll_metres, typed))
    == ["1 m", "5,000 m", "1,000 m"]
  expect in_field(:roll_metres, each("0", "0 m", "5001", "2.5", "", "-1")) == "bad_roll"
}

test "a longest strain is from 20 to 5,000 whole metres, and an empty entry unsets it" {
  expect ["20", "5000", "5,000 m", "250m"].map(typed => in_field(:strain_metres, typed))
    == ["20 m", "5,000 m", "5,000 m", "250 m"]
  expect in_field(:strain_metres, each("19", "5001", "5,001", "150.5", "0", "-200", "m"))
    == "bad_strain"
  expect with_field(Kind { name: "A", strain_metres: 200 }, :strain_metres, "")
    == Kind { name: "A" }
}

test "a name is trimmed, and can't be another kind's" {
  expect in_field(:name, " Equine pen? ") == "Equine pen?"
  expect in_field(:name, "Electric") == "Electric"
  expect in_field(:name, "Boundary") == "name_taken" and in_field(:name, "") == "bad_name"
}

fn all_slots() -> List<Slot> {
  Field.all.flat_map(field => [Slot.of_kind(1, field), Slot.of_kind(2, field)])
    + Hardware.all.map(item => Slot.price(item))
}

test "an entry changes its own slot, and no other" {
  var farm = two_kinds()
  slot = each(all_slots())
  slot.enter(edit farm, "33")
  expect all_slots().filter(other => other.value(farm) != other.value(two_kinds())) == [slot]
}

test "a value can be typed just as it's shown" (kind: Kind) {
  for field in Field.all {
    shown = field_value(kind, field)
    if shown != "unset" { expect with_field(kind, field, shown) == kind }
  }
}

test "whatever is typed, it's taken or refused" (typed: Text) {
  for slot in all_slots() { _ = after_typing(slot, typed) }
}
