fn named(names: [Str]) -> Kinds {
  var kinds = Kinds.new()
  for name in names { kinds.add(name) }
  kinds
}

test "a new kind has 4 strands, 6 m gaps and 500 m rolls" {
  expect named(["Electric"]).at(2)
    == Kind { name: "Electric", strands: 4, gap_limit: 60, roll_metres: 500 }
}

test "a name has 1 to 12 characters, and is unlike the others" {
  var kinds =
    named(["x", "Twelve chars", "Clôture née1", "e\u{301}".repeat(12), "電気柵".repeat(4)])
  before = copy kinds
  expect kinds.add(each("", "  ", "\u{200b}", "Thirteen char")) fails :bad_name
  expect kinds.add(each("a\nb", "\x1b[2J")) fails :unprintable_name
  expect kinds.add(each("Fence", "FENCE", "fence ")) fails :name_taken
  expect kinds.put(2, Kind { name: "Fence" }) fails :name_taken
  expect kinds == before

  kinds.put(1, Kind { name: "FENCE" })
  expect kinds.at(1).name == "FENCE"
}

test "there are from one to nine kinds" {
  var kinds = named(["2", "3", "4", "5", "6", "7", "8", "9"])
  expect kinds.add("10") fails :too_many_kinds
  for number in 1..9 { kinds.remove(number) }
  expect kinds.remove(9) fails :no_kind_left
  expect kinds.numbers() == [9]
}

test "kinds keep their numbers, and a new one takes the lowest that's free" {
  var kinds = named(["Electric", "Netting"])
  kinds.remove(1)
  expect kinds.numbers() == [2, 3]
  kinds.add("Rails")
  expect kinds.numbers().map(number => "{kinds.at(number).name}")
    == ["Rails", "Electric", "Netting"]
}
