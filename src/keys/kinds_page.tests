// The page on which kinds and prices are typed.
import random
import ../farm { Farm }
import ../helpers { nine_kinds, two_kinds }
import ../kinds { Kind }
import ../saved
import ../typing {
  Session, eight_paddocks, escape, on_farm, on_new_farm, on_two_kinds, strain_entry,
}

// The keys that type each of these into a slot, moving on with `step` after each.
fn entries(values: [Str], step: Str) -> Text { values.map(value => "\r{value}\r{step}").join("") }

const set_up = "e{entries(["Boundary", "5", "4", "", "400", "90", "7.50"], "l")}"
  + "aElectric\rl{entries(["2", "12", "", "1,000", "65.5", "3.20"], "l")}"
  + "j{entries(["28", "12", "15", "140"], "j")}"

const widest_kind = Kind {
  name: "Twelve chars",
  strands: 50,
  gap_limit: 995,
  strain_metres: 5000,
  roll_metres: 5000,
  roll_price: 99_999.99,
  post_price: 99_999.99,
}

fn Session.first_strain(self) -> Int? {
  @farm().kinds.at(1).strain_metres.map(longest => Int(longest))
}

test "kinds and prices are typed on the e page, and each change can be undone" {
  session = on_new_farm(set_up)
  expect session.farm() == two_kinds()
  expect session.shows(
    "2 ── Electric            2     12 m    unset  1,000 m      65.50       3.20"
  )
  expect session.shows("Gate         [   140.00]")
  expect on_new_farm(set_up + "u".repeat(15)).farm() != Farm.new()
  expect on_new_farm(set_up + "u".repeat(16)).farm() == Farm.new()
  expect on_new_farm(set_up + "u".repeat(16) + "U".repeat(16)).farm() == two_kinds()
  expect on_new_farm(each("ee", "e{escape}", "ep{escape}")).screen() == on_new_farm("").screen()
}

test "typing a name doesn't quit or open another page" {
  var session = Session.new(two_kinds())
  keys = "eaEquine pen?\r"
  if each(true, false) {
    session.press(keys)
  } else {
    for key in keys.chars { session.press("{key}") }
  }

  expect not session.has_quit() and session.app.page == :kinds
  expect session.farm().kinds.at(3) == Kind { name: "Equine pen?" }
}

test "a bad value is refused with the reason, and the old one stays" {
  added = "eaEquine pen?\r"
  (keys, reason) = each(
    ("\rBoundary\r", "Another kind has that name."),
    ("aBoundary\r", "Another kind has that name."),
    ("llll\r0\r", "A roll has from 1 to 5,000 whole metres."),
    ("lllll\r1.234\r", "A price is from 0.00 to 99,999.99, with at most two places."),
    ("j\r-5\r", "A price is from 0.00 to 99,999.99, with at most two places."),
  )

  session = on_two_kinds(added + keys)
  expect session.shows(reason) and session.farm() == on_two_kinds(added).farm()
}

test "a refused entry can be mended, and Esc abandons one" {
  expect on_two_kinds("el\r55\r\x7f\x7f7\r").farm().kinds.at(1).strands == 7
  expect on_two_kinds(each("e\rOther", "eaOther", "e\rElectric\r") + escape).screen()
    == on_two_kinds("e").screen()
  expect on_two_kinds("e\rOther{escape}\rA\r").farm().kinds.at(1).name == "A"
}

test "an empty entry unsets a price, and 0.00 counts as priced" {
  gate_price = "2 LL Hgejjjjj\r"
  expect on_two_kinds("{gate_price}\re").total() == "at least 244.70"
  expect on_two_kinds("{gate_price}\r\r0.00\re").total() == "244.70"
}

test "a longest strain is typed on the e page, where it can be unset and undone" {
  longest = each(20, 5000)
  keys = strain_entry("{longest}")
  session = on_two_kinds(keys)
  expect session.first_strain() == longest and session.shows("{longest.with_commas()} m]")
  expect on_two_kinds(keys + each("u", "\r\r")).farm() == two_kinds()
  expect on_two_kinds("{keys}\r\ru").first_strain() == longest
  expect on_two_kinds("{keys}aNew\r").farm().kinds.at(3).strain_metres is none
}

test "a bad longest strain is refused with the reason, and the old one stays" {
  session = on_two_kinds("{strain_entry("200")}\r{each("19", "5,001", "150.5")}\r")
  expect session.shows("The longest strain can be from 20 to 5,000 whole metres.")
  expect session.first_strain() == 200
}

test "a kind can't be removed if it's in use or the last, and a tenth can't be added" {
  session = on_two_kinds("{eight_paddocks}ejx")
  expect session.shows("Electric is in use, at ") and session.farm().kinds == two_kinds().kinds
  expect on_new_farm("ex").shows("A farm needs at least one kind of fence.")
  expect on_two_kinds("ejjx").shows("Move to a kind first.")
  expect on_farm(nine_kinds(), "ea").shows("A farm has at most nine kinds of fence.")
}

test "removing a kind leaves the others their fences and their keys" {
  session = on_two_kinds("2 LL {escape}exe1")
  expect session.bought() == [(2, 100, 200, 1, 8)] and session.shows("There's no kind 1.")
  expect session.shows("In hand: 2 Electric")
  expect on_two_kinds("exu").farm() == two_kinds()
}

test "if the kind in hand is removed or undone, the first one takes its place" {
  session = on_two_kinds(each("2ejxe", "eaThird\re3u") + " LL ")
  expect session.shows("In hand: 1 Boundary") and session.bought() == [(1, 100, 500, 2, 24)]
}

test "the e page shows nine kinds and the prices at 80 by 24, and scrolls on a smaller screen" {
  screen = on_farm(nine_kinds(), "e").screen()
  expect ["[Boundary    ]", "9 ── Long name 99", "140.00"].all(text => screen.contains(text))
  expect screen.contains(
    "│                            Longest  Longest                       Per line   │"
  )
  expect screen.contains(
    "│     Name          Strands      gap   strain     Roll   Per roll       post   │"
  )
  expect not screen.contains("…")

  expect on_farm(nine_kinds(), "e" + "j".repeat(20), size: (80, 10)).shows("[   140.00]")
}

test "the e page has room for the widest of every value" {
  var farm = nine_kinds()
  farm.put_kind(9, widest_kind)
  screen = on_farm(farm, "e{"j".repeat(8)}{"l".repeat(6)}").screen()
  expect screen.contains(
    "9 ── Twelve chars       50   99.5 m  5,000 m  5,000 m  99,999.99 [99,999.99]"
  )
  expect screen.contains("140.00") and screen.contains("Total 0.00") and not screen.contains("…")
}

test "the report page has room for the widest kind's heading" {
  var farm = Farm.new()
  farm.put_kind(1, widest_kind)
  expect on_farm(farm, " L  p")
    .shows("Twelve chars (50 strands, posts at most 99.5 m apart, strains to 5,000 m)")
}

test "any keys on the e page leave a farm that can be saved, and undone to the start" (seed: u64) {
  var rng = random.new(seed), session = Session.new(two_kinds())
  session.press(" LL 2JJ e")
  start = copy session.farm()
  moves = ["h", "j", "j", "k", "l", "x"]
  for _ in 0..25 {
    keys = if rng.chance(0.5) {
      "{moves[rng.below(moves.size)]}"
    } else {
      "{if rng.chance(0.3) { "a" } else { "\r" }}{rng.below(60)}\r"
    }

    session.press(keys)
    if session.app.sheet.entry is not none { session.press(escape) }
    expect saved.decode(saved.encode(session.farm())) == session.farm()
  }

  session.press("u".repeat(session.app.revision - 2))
  expect session.farm() == start
}
