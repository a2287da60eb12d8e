// Moving about, the pages, and what holds whatever is typed. src/keys/ has the other keys' tests.
import random
import ./helpers { at, two_kinds, with_strains }
import ./kinds { Kind }
import ./lines { joining }
import ./typing { Session, escape, on_farm, on_new_farm, on_strains }

// Moves and pegs are listed several times, so that random typing builds something.
const common_keys = "hjklHJKLhjklJL      ffswrcgGoOtxuUnz+-[]<>pp12aee\r\r\x1b"

test "arrows and letters move the cursor, and Shift moves it further" {
  expect on_new_farm("").shows("20 m east, 20 m south")
  expect on_new_farm("l\x1b[B").shows("30 m east, 30 m south")
  expect on_new_farm("L\x1b[1;2B").shows("70 m east, 70 m south")
}

test "the cursor stops at the edge of the map" {
  expect on_new_farm("HK").shows("0 m east, 0 m south")
  expect on_new_farm("------LLLLL").shows("10,000 m east, 0 m south")
}

test "zooming changes the size of a step" {
  expect on_new_farm("+l").shows("25 m east")
  expect on_new_farm("-l").shows("40 m east")
}

test "= zooms in, Enter places a peg, and Delete erases" {
  keys = "=\rLLLL\r"
  drawn = on_strains(keys)
  expect drawn.farm().fences.new_wire() == [joining(at(20, 20), at(120, 20))]
  expect drawn.total() == "440.00"

  erased = on_strains("{keys}\x1b[D\x1b[3~")
  expect erased.farm() == with_strains() and erased.total() == "0.00"
}

test "z shows the whole farm" {
  screen = on_new_farm(" LLLLLLLL  z").screen()
  expect screen.contains("Map: 20 m a step") and screen.count("●") == 2
}

test "new and standing fences look different" {
  expect on_new_farm(" lll  ").shows("· ●─────● ·")
  expect on_new_farm("s lll  ").shows("· ●═════● ·")
  expect on_new_farm(" llljjjj").shows("50 m from the peg")
}

test "posts are marked by their role, and ordinary ones show from close up" {
  expect on_new_farm(" L Lj  ").shows("●─────────◆")
  expect on_new_farm("+++ LL Lj  ").shows("●─────────•─────────◆")
}

test "a gap that's too long is marked" {
  expect on_new_farm("llr l hhh f L  ").shows("●───!─────●")
}

test "closing a loop makes a paddock, and the lists follow each change" {
  loop_keys = " LL J HH K  "
  screen = on_new_farm(loop_keys).screen()
  expect screen.contains("1 0.50 ha         NO WATER") and screen.contains("1,200 m")
  expect on_new_farm("{loop_keys}ljt").shows("1 0.50 ha           trough")
  expect on_new_farm("{loop_keys}Lo").shows("1 0.50 ha    OPEN NO WATER")
  expect not on_new_farm("{loop_keys}Log").shows("OPEN")
  expect on_new_farm("{loop_keys}u").shows("None yet")
}

test "n visits each warning in turn" {
  open_and_dry = " LL J HH K  Lo"
  expect on_new_farm(open_and_dry).shows("2 warnings")
  expect on_new_farm("{open_and_dry}Jn").shows("1 of 2: Paddock 1 is open")
  expect on_new_farm("{open_and_dry}Jnn").shows("2 of 2: Paddock 1 has no water.")
  expect on_new_farm("{open_and_dry}Jnnng").shows("1 warning:")
  expect on_new_farm("n").shows("There are no warnings.")
}

test "the report and the help cover the map, and scroll" {
  expect on_new_farm(" L  p").shows("To buy for 50 m of new fence")
  expect on_new_farm("?").shows("Moving") and not on_new_farm("?").shows("Map:")
  expect on_new_farm("?\x1b[F").shows("too far apart")
  expect on_new_farm(each("pp", "??", "p{escape}", "?p{escape}")).screen()
    == on_new_farm("").screen()
  expect on_new_farm("pt{escape}").screen() == on_new_farm("").screen()
}

test "a total that's too long for its row is still shown whole" {
  var farm = Farm.new()
  farm.put_kind(1, Kind { name: "Gold", strands: 50, roll_metres: 1, roll_price: 99_999.99 })
  session = on_farm(farm, " LL ")
  expect session.total() == "at least" and session.shows(" 499,999,950.00│")
}

test "no keys make the view panic, on a screen of any size" (seed: u64, columns: u8, rows: u8) {
  var rng = random.new(seed), session = Session.new(two_kinds(), (columns % 100, rows % 30))
  for _ in 0..15 {
    var keys = if session.app.page is :report { "p" } else { "" }
    for _ in 0..10 { keys.add("{Char(common_keys[rng.below(common_keys.size)])}") }
    session.press(keys)
  }
}

test "undo goes back through every farm that was drawn, and redo comes forward again" (seed: u64) {
  set_time_limit(120s)
  var rng = random.new(seed), session = Session.new(two_kinds())
  var farms: List<Farm> = [two_kinds()]
  keys = "hjklHJKLhjklJL      ffswrcgGoOtx[]<>12a"
  for _ in 0..60 {
    session.press("{Char(keys[rng.below(keys.size)])}")
    if session.farm() != farms[farms.size - 1] { farms.push(session.farm()) }
  }

  for farm in reverse farms {
    expect session.farm() == farm
    session.press("u")
  }

  for farm in farms {
    expect session.farm() == farm
    session.press("U")
  }
}
