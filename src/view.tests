import random
import ./geometry { Point }
import ./helpers { at, box, nine_kinds, two_kinds, with_strains }
import ./kinds { Kind }
import ./lines { joining }
import ./posts { PostRole }
import ./saved
import ./typing {
  Session, divided_at, eight_paddocks, escape, long_side, on_farm, on_new_farm, on_strains,
  on_two_kinds, pasture, pegged, rectangle, strain_entry, to,
}

test "arrows and letters move the cursor, and Shift moves it further" {
  expect on_new_farm("").shows("20 m east, 20 m south")
  expect on_new_farm("l\x1b[B").shows("30 m east, 30 m south")
  expect on_new_farm("L\x1b[1;2B").shows("70 m east, 70 m south")
}

test "the cursor stops at the edge of the map" {
  expect on_new_farm("HK").shows("0 m east, 0 m south")
  expect on_new_farm("------LLLLL").shows("10,000 m east, 0 m south")
}

test "zooming changes the size of a step" {
  expect on_new_farm("+l").shows("25 m east")
  expect on_new_farm("-l").shows("40 m east")
}

test "a stream goes on from peg to peg, until Esc" {
  expect on_new_farm("w ll ll {escape}ll ").shows("· ~~~~~~~~~~· ")
}

test "rock is drawn as a patch, and grass clears it" {
  expect on_new_farm("r lllj ").screen().count("· ▲▲▲▲▲▲▲▲· ") == 2
  expect on_new_farm("r lllj ").shows("on rock")
  expect on_new_farm("r lllj c hh ").screen().count("· ▲▲· ") == 1
}

test "t places a trough, and takes it away again" {
  expect on_new_farm("t").shows("· T · ")
  expect not on_new_farm("tt").shows("· T · ")
}

test "new and standing fences look different" {
  expect on_new_farm(" lll  ").shows("· ●─────● ·")
  expect on_new_farm("s lll  ").shows("· ●═════● ·")
  expect on_new_farm(" llljjjj").shows("50 m from the peg")
}

test "the cursor snaps to a slanting fence" {
  expect on_new_farm(" Lj  hh").shows("at 50.8 m east, 26.2 m south")
}

test "the cursor snaps to a fence that crosses a corner of its cell" {
  expect on_new_farm(pasture).areas() == ["2.80 ha"]
  expect on_new_farm("{pasture}{to(130, 70)}").shows("at 132.1 m east, 64.8 m south")
}

test "the cursor snaps to a fence that's outside its cell, but has a dot under it" {
  expect on_new_farm("s {to(220, 60)} f{to(90, 40)}").shows("at 91.2 m east, 34.2 m south")
}

test "the cursor stays where it is beside a slanting fence" {
  expect on_new_farm("{pasture}{to(130, 80)}").shows("at 130 m east, 80 m south")
  expect on_new_farm("{pasture}{to(130, 70)}+++").shows("at 130 m east, 70 m south")
}

test "a fence that's run up to a slanting side divides the pasture" {
  session = on_new_farm("{pasture}{to(130, 200)} {to(130, 70)} ")
  expect session.areas() == ["1.75 ha", "1.05 ha"]
  expect session.plan().joint_posts.filter(post => not post.is_standing).map(post => post.role)
    == [:junction, :junction]
  list = session.shopping()
  expect (list.wire_metres, list.braces, list.line_posts) == (542, 2, 22)
}

test "tracing over part of a slanting side costs nothing" {
  session = on_new_farm("{pasture}{to(30, 30)} {to(180, 90)} ")
  expect session.shopping() == on_new_farm(pasture).shopping()
  expect session.shopping().wire_metres == 0 and session.areas() == ["2.80 ha"]
}

test "a gate goes in a fence that crosses a corner of the cell" {
  session = on_new_farm("{pasture}{to(130, 70)}g")
  list = session.shopping()
  expect (list.gates, list.braced_posts, list.braces, list.wire_metres) == (1, 2, 2, 0)
  expect session.areas() == ["2.80 ha"]
}

test "x erases a fence that crosses a corner of the cell" {
  session = on_new_farm("{pasture}{to(130, 70)}x")
  expect session.plan().paddocks.is_empty() and session.shopping().reused.fence == 480 * metre
}

test "a trough goes on a fence that crosses a corner of the cell, and comes off again" {
  once = on_new_farm("{pasture}{to(130, 70)}t")
  expect once.farm().troughs.keys() == [Point { x: 1321, y: 648 }]
  expect once.plan().paddocks[0].water == :trough
  twice = on_new_farm("{pasture}{to(130, 70)}tt")
  expect twice.farm().troughs.is_empty() and twice.plan().paddocks[0].water == :dry
}

test "a second t takes the trough away, even with another tool" {
  expect on_new_farm("{pasture}{to(130, 70)}trt").farm().troughs.is_empty()
}

test "a second peg ends a line whose first is outside the cell" {
  drawn = "{pasture}{to(130, 200)} {to(130, 70)} "
  expect not on_new_farm(drawn).shows("from the peg")
  expect on_new_farm("{drawn} jjj").screen() == on_new_farm("{drawn}{escape}jjj").screen()
}

test "x takes back a gate that went in outside the cell, and leaves the wire beside it" {
  // This is the pasture's slanting side at ten times the size, so both gate posts are outside too.
  on_fence = "---s LLLLJjjj fHHHHKKLLlJ"
  expect on_new_farm("{on_fence}g").shopping().gates == 1
  expect on_new_farm("{on_fence}gx").farm() == on_new_farm(on_fence).farm()
}

test "a fence that would end on rock is refused, and the peg stays" {
  expect on_new_farm("r  fL H ").shows("That would put a post on rock, at 20 m east, 20 m south.")
  expect on_new_farm("r  fL H l  ").shows("▲▲●───────●")
}

test "a fence can be erased, and that can be undone and redone" {
  drawn = "●─────●"
  expect not on_new_farm(" lll  hx").shows(drawn)
  expect on_new_farm(" lll  hxu").shows(drawn)
  expect not on_new_farm(" lll  hxuU").shows(drawn)
  expect on_new_farm("x").shows("There's no fence here.")
  expect on_new_farm("tutU").shows("There's nothing to redo.")
}

test "a gate or an opening goes in the fence under the cursor" {
  expect on_new_farm(" llll  hhg").shows("●───G───●")
  expect on_new_farm(" llll  hhgo").shows("●───O───●")
  expect on_new_farm(" llll  hhgx").shows("●───────●")
  expect on_new_farm("g").shows("Put the cursor on a fence first.")
}

test "closing a loop makes a paddock, and the lists follow each change" {
  loop_keys = " LL J HH K  "
  screen = on_new_farm(loop_keys).screen()
  expect screen.contains("1 0.50 ha         NO WATER") and screen.contains("1,200 m")
  expect on_new_farm("{loop_keys}ljt").shows("1 0.50 ha           trough")
  expect on_new_farm("{loop_keys}Lo").shows("1 0.50 ha    OPEN NO WATER")
  expect not on_new_farm("{loop_keys}Log").shows("OPEN")
  expect on_new_farm("{loop_keys}u").shows("None yet")
}

test "posts are marked by their role, and ordinary ones show from close up" {
  expect on_new_farm(" L Lj  ").shows("●─────────◆")
  expect on_new_farm("+++ LL Lj  ").shows("●─────────•─────────◆")
}

test "a gap that's too long is marked" {
  expect on_new_farm("llr l hhh f L  ").shows("●───!─────●")
}

test "n visits each warning in turn" {
  open_and_dry = " LL J HH K  Lo"
  expect on_new_farm(open_and_dry).shows("2 warnings")
  expect on_new_farm("{open_and_dry}Jn").shows("1 of 2: Paddock 1 is open")
  expect on_new_farm("{open_and_dry}Jnn").shows("2 of 2: Paddock 1 has no water.")
  expect on_new_farm("{open_and_dry}Jnnng").shows("1 warning:")
  expect on_new_farm("n").shows("There are no warnings.")
}

test "the report and the help cover the map, and scroll" {
  expect on_new_farm(" L  p").shows("To buy for 50 m of new fence")
  expect on_new_farm("?").shows("Moving") and not on_new_farm("?").shows("Map:")
  expect on_new_farm("?\x1b[F").shows("too far apart")
  expect on_new_farm(each("pp", "??", "p{escape}", "?p{escape}")).screen()
    == on_new_farm("").screen()
  expect on_new_farm("pt{escape}").screen() == on_new_farm("").screen()
}

test "the strands and the longest gap can be changed, within their ranges" {
  expect on_new_farm(" L  >]").shows("5 strands, gaps to 6.5 m")
  expect on_new_farm(" L  >").shows("250 m") and on_new_farm(" L  >u").shows("200 m")
  expect on_new_farm(" L  [[").shows("Line posts               9")
  expect on_new_farm("<<<<").shows("A fence has from 1 to 50 strands.")
  expect on_new_farm("[".repeat(12)).shows("The longest gap can be from 0.5 m to 100 m.")
}

test "z shows the whole farm" {
  screen = on_new_farm(" LLLLLLLL  z").screen()
  expect screen.contains("Map: 20 m a step") and screen.count("●") == 2
}

// Moves and pegs are listed several times, so that random typing builds something.
const common_keys = "hjklHJKLhjklJL      ffswrcgGoOtxuUnz+-[]<>pp12aee\r\r\x1b"

test "no keys make the view panic, on a screen of any size" (seed: u64, columns: u8, rows: u8) {
  var rng = random.new(seed), session = Session.new(two_kinds(), (columns % 100, rows % 30))
  for _ in 0..15 {
    var keys = if session.app.page is :report { "p" } else { "" }
    for _ in 0..10 { keys.add("{Char(common_keys[rng.below(common_keys.size)])}") }
    session.press(keys)
  }
}

test "undo goes back through every farm that was drawn, and redo comes forward again" (seed: u64) {
  set_time_limit(120s)
  var rng = random.new(seed), session = Session.new(two_kinds())
  var farms: List<Farm> = [two_kinds()]
  keys = "hjklHJKLhjklJL      ffswrcgGoOtx[]<>12a"
  for _ in 0..60 {
    session.press("{Char(keys[rng.below(keys.size)])}")
    if session.farm() != farms[farms.size - 1] { farms.push(session.farm()) }
  }

  for farm in reverse farms {
    expect session.farm() == farm
    session.press("u")
  }

  for farm in farms {
    expect session.farm() == farm
    session.press("U")
  }
}

test "rock that's marked from close up goes under the cursor, and can be cleared there" {
  expect on_new_farm("++hkr  ").shows("18 m east, 18 m south, on rock")
  expect on_new_farm("+++r llll ").shows("24 m east, 20 m south, on rock")
  expect on_new_farm("w  ++hkc  ").shows("18 m east, 18 m south, on grass")
}

fn Session.new_posts(self, role: PostRole) -> Int {
  @plan().joint_posts.count(post => post.role == role and not post.is_standing)
}

test "a boundary and its divisions are each bought as their own kind" {
  session = on_two_kinds(eight_paddocks)
  expect session.areas() == List.filled(8, "1.50 ha") and session.screen().count("1.50 ha") == 8
  expect session.bought() == [(1, 1400, 7000, 18, 340), (2, 1300, 2600, 3, 104)]
  expect session.braced_posts_and_braces() == (15, 19)
  expect session.total() == "5,347.30" and session.shows("9,600 m")
  expect on_two_kinds("{eight_paddocks}p\x1b[F").total() == "5,347.30"
}

const overlapping = "1{pegged([(20, 20), (120, 20)])}2{pegged([(70, 20), (220, 20)])}"

test "one kind carries on from another at a change post" {
  session = on_two_kinds(overlapping)
  expect session.bought() == [(1, 100, 500, 2, 24), (2, 100, 200, 1, 8)]
  expect (session.new_posts(:end), session.new_posts(:change)) == (2, 1)
  expect session.braced_posts_and_braces() == (3, 4) and session.total() == "583.10"
  expect on_two_kinds("{overlapping}p").shows("Change                   1")
}

test "a changes a piece to the kind in hand, and pieces that become alike are one run" {
  keys = "{overlapping}1{to(170, 20)}a"
  session = on_two_kinds(keys)
  expect session.plan().runs.size == 1 and session.bought() == [(1, 200, 1000, 3, 49)]
  expect session.braced_posts_and_braces() == (2, 2) and session.total() == "717.50"
  expect on_two_kinds("{keys}u").farm() == on_two_kinds(overlapping).farm()
}

test "standing fence has no kind, and balances any" {
  keys = "s{pegged([(20, 20), (120, 20)])}f2{pegged([(20, 20), (220, 20)])}"
  session = on_two_kinds(keys)
  expect session.bought() == [(2, 100, 200, 1, 8)] and session.braced_posts_and_braces() == (1, 1)
  expect session.new_posts(:change) == 0 and session.total() == "131.10"

  refused = on_two_kinds("{keys}{to(70, 20)}a")
  expect refused.shows("Put the cursor on new wire")
    and refused.app.revision == session.app.revision
}

test "a is refused on grass, and in a gate or an opening" {
  keys = each("", " LL HgJ", " LL Hg", " LL Ho")
  session = on_two_kinds("{keys}2a")
  expect session.shows("Put the cursor on new wire")
  expect session.farm() == on_two_kinds(keys).farm()
}

test "an unpriced gate makes the total a least, until it's taken back" {
  var farm = two_kinds()
  farm.set_price(:gate, none)
  keys = "2{pegged([(20, 20), (120, 20)])}{to(70, 20)}g"
  gated = on_farm(farm, keys)
  expect gated.bought() == [(2, 96, 192, 1, 6)] and gated.braced_posts_and_braces() == (4, 4)
  expect gated.shopping().gates == 1 and gated.total() == "at least 244.70"
  printed = on_farm(farm, "{keys}p\x1b[F")
  expect printed.total() == "at least 244.70" and printed.screen().count("Unpriced") == 1
  expect printed.shows("Unpriced, and left out: Gates")

  whole = on_farm(farm, "{keys}1x")
  expect whole.plan().runs.size == 1 and whole.bought() == [(2, 100, 200, 1, 8)]
  expect whole.total() == "171.10"
}

test "the gap and the strands change for the kind in hand alone" {
  stream = pegged([(70, 0), (70, 60)])
  keys = "w{stream}f1{pegged([(20, 20), (120, 20)])}2{pegged([(20, 40), (120, 40)])}1"
  expect on_two_kinds("{keys}n").shows("1 of 1: Posts are 5.1 m apart at 69.9 m east, 20 m south.")
  session = on_two_kinds("{keys}]]]>n")
  expect session.shows("There are no warnings.") and session.shows("6 strands, gaps to 5.5 m")
  expect session.farm().kinds.at(2) == two_kinds().kinds.at(2)
}

test "the screen names the kind in hand, and the kind under the cursor" {
  expect on_two_kinds("").shows("In hand: 1 Boundary")
  expect on_two_kinds("2").shows("In hand: 2 Electric")
  refused = on_two_kinds("23").screen()
  expect refused.contains("There's no kind 3.") and refused.contains("In hand: 2 Electric")
  expect on_two_kinds("{overlapping}{to(70, 20)}").shows("Cursor on Boundary")
  expect on_two_kinds("{overlapping}1{to(170, 20)}").shows("Cursor on Electric")
  expect not on_two_kinds(each("{overlapping}j", "s LL H")).shows("Cursor on")
}

test "a line can go on in another kind from its last peg" {
  expect on_two_kinds(" LL 2LL ").farm() == on_two_kinds(overlapping).farm()
}

test "a total that's too long for its row is still shown whole" {
  var farm = Farm.new()
  farm.put_kind(1, Kind { name: "Gold", strands: 50, roll_metres: 1, roll_price: 99_999.99 })
  session = on_farm(farm, " LL ")
  expect session.total() == "at least" and session.shows(" 499,999,950.00│")
}

test "if there are several kinds, each piece of new wire is marked with its number" {
  expect on_two_kinds(overlapping).shows("●──────¹────────────■──────²────────────●")
  expect on_two_kinds("2 jjjj  ").shows("· ² · ")
  expect on_two_kinds("2 LLjjj  ").screen().count("²") == 1
  expect on_two_kinds("s lll  ").shows("●═════●")

  // From close up most of it is out of sight, so the mark is on what can be seen.
  expect on_two_kinds("{overlapping}+++").screen().count("²") == 1
}

test "with nine kinds, each has its own colour and mark, and the map page shows all that it did" {
  keys =
    kind_numbers.map(number => "{number}{pegged([(20, 20 * number), (120, 20 * number)])}").join("")
  sides = pegged([(20, 20), (20, 180)]) + pegged([(120, 20), (120, 180)])
  session = on_farm(nine_kinds(), "{keys}{sides}hhh")
  marks = "¹²³⁴⁵⁶⁷⁸⁹".char_list().map(mark => "─{mark}─")
  expect marks.all(mark => session.shows(mark))
  marked = session.frame.runs()
    .flat_map(row => row.filter(run => marks.any(mark => run.text.contains(mark))))
  expect Set.of(marked.map(run => "{run.style.color}")).size == 9
  expect session.shows("In hand: 9 Long name 99") and session.shows("Cursor on Long name 99")
  expect session.screen().count("0.20 ha") == 8
    and session.shows("8 warnings")
    and not session.shows("…")
  expect session.total().starts_with("at least ")
}

// The keys that type each of these into a slot, moving on with `step` after each.
fn entries(values: [Str], step: Str) -> Text { values.map(value => "\r{value}\r{step}").join("") }

const set_up = "e{entries(["Boundary", "5", "4", "", "400", "90", "7.50"], "l")}"
  + "aElectric\rl{entries(["2", "12", "", "1,000", "65.5", "3.20"], "l")}"
  + "j{entries(["28", "12", "15", "140"], "j")}"

test "kinds and prices are typed on the e page, and each change can be undone" {
  session = on_new_farm(set_up)
  expect session.farm() == two_kinds()
  expect session.shows(
    "2 ── Electric            2     12 m    unset  1,000 m      65.50       3.20"
  )
  expect session.shows("Gate         [   140.00]")
  expect on_new_farm(set_up + "u".repeat(15)).farm() != Farm.new()
  expect on_new_farm(set_up + "u".repeat(16)).farm() == Farm.new()
  expect on_new_farm(set_up + "u".repeat(16) + "U".repeat(16)).farm() == two_kinds()
  expect on_new_farm(each("ee", "e{escape}", "ep{escape}")).screen() == on_new_farm("").screen()
}

test "typing a name doesn't quit or open another page" {
  var session = Session.new(two_kinds())
  keys = "eaEquine pen?\r"
  if each(true, false) {
    session.press(keys)
  } else {
    for key in keys.chars { session.press("{key}") }
  }

  expect not session.has_quit() and session.app.page == :kinds
  expect session.farm().kinds.at(3) == Kind { name: "Equine pen?" }
}

test "a bad value is refused with the reason, and the old one stays" {
  added = "eaEquine pen?\r"
  (keys, reason) = each(
    ("\rBoundary\r", "Another kind has that name."),
    ("aBoundary\r", "Another kind has that name."),
    ("llll\r0\r", "A roll has from 1 to 5,000 whole metres."),
    ("lllll\r1.234\r", "A price is from 0.00 to 99,999.99, with at most two places."),
    ("j\r-5\r", "A price is from 0.00 to 99,999.99, with at most two places."),
  )

  session = on_two_kinds(added + keys)
  expect session.shows(reason) and session.farm() == on_two_kinds(added).farm()
}

test "a refused entry can be mended, and Esc abandons one" {
  expect on_two_kinds("el\r55\r\x7f\x7f7\r").farm().kinds.at(1).strands == 7
  expect on_two_kinds(each("e\rOther", "eaOther", "e\rElectric\r") + escape).screen()
    == on_two_kinds("e").screen()
  expect on_two_kinds("e\rOther{escape}\rA\r").farm().kinds.at(1).name == "A"
}

test "an empty entry unsets a price, and 0.00 counts as priced" {
  gate_price = "2 LL Hgejjjjj\r"
  expect on_two_kinds("{gate_price}\re").total() == "at least 244.70"
  expect on_two_kinds("{gate_price}\r\r0.00\re").total() == "244.70"
}

test "a kind can't be removed if it's in use or the last, and a tenth can't be added" {
  session = on_two_kinds("{eight_paddocks}ejx")
  expect session.shows("Electric is in use, at ") and session.farm().kinds == two_kinds().kinds
  expect on_new_farm("ex").shows("A farm needs at least one kind of fence.")
  expect on_two_kinds("ejjx").shows("Move to a kind first.")
  expect on_farm(nine_kinds(), "ea").shows("A farm has at most nine kinds of fence.")
}

test "removing a kind leaves the others their fences and their keys" {
  session = on_two_kinds("2 LL {escape}exe1")
  expect session.bought() == [(2, 100, 200, 1, 8)] and session.shows("There's no kind 1.")
  expect session.shows("In hand: 2 Electric")
  expect on_two_kinds("exu").farm() == two_kinds()
}

test "if the kind in hand is removed or undone, the first one takes its place" {
  session = on_two_kinds(each("2ejxe", "eaThird\re3u") + " LL ")
  expect session.shows("In hand: 1 Boundary") and session.bought() == [(1, 100, 500, 2, 24)]
}

test "the e page shows nine kinds and the prices at 80 by 24, and scrolls on a smaller screen" {
  screen = on_farm(nine_kinds(), "e").screen()
  expect ["[Boundary    ]", "9 ── Long name 99", "140.00"].all(text => screen.contains(text))
  expect screen.contains(
    "│                            Longest  Longest                       Per line   │"
  )
  expect screen.contains(
    "│     Name          Strands      gap   strain     Roll   Per roll       post   │"
  )
  expect not screen.contains("…")

  expect on_farm(nine_kinds(), "e" + "j".repeat(20), size: (80, 10)).shows("[   140.00]")
}

test "any keys on the e page leave a farm that can be saved, and undone to the start" (seed: u64) {
  var rng = random.new(seed), session = Session.new(two_kinds())
  session.press(" LL 2JJ e")
  start = copy session.farm()
  moves = ["h", "j", "j", "k", "l", "x"]
  for _ in 0..25 {
    keys = if rng.chance(0.5) {
      "{moves[rng.below(moves.size)]}"
    } else {
      "{if rng.chance(0.3) { "a" } else { "\r" }}{rng.below(60)}\r"
    }

    session.press(keys)
    if session.app.sheet.entry is not none { session.press(escape) }
    expect saved.decode(saved.encode(session.farm())) == session.farm()
  }

  session.press("u".repeat(session.app.revision - 2))
  expect session.farm() == start
}

fn Session.first_strain(self) -> Int? {
  @farm().kinds.at(1).strain_metres.map(longest => Int(longest))
}

test "a longest strain is typed on the e page, where it can be unset and undone" {
  longest = each(20, 5000)
  keys = strain_entry("{longest}")
  session = on_two_kinds(keys)
  expect session.first_strain() == longest and session.shows("{longest.with_commas()} m]")
  expect on_two_kinds(keys + each("u", "\r\r")).farm() == two_kinds()
  expect on_two_kinds("{keys}\r\ru").first_strain() == longest
  expect on_two_kinds("{keys}aNew\r").farm().kinds.at(3).strain_metres is none
}

test "a bad longest strain is refused with the reason, and the old one stays" {
  session = on_two_kinds("{strain_entry("200")}\r{each("19", "5,001", "150.5")}\r")
  expect session.shows("The longest strain can be from 20 to 5,000 whole metres.")
  expect session.first_strain() == 200
}

const widest_kind = Kind {
  name: "Twelve chars",
  strands: 50,
  gap_limit: 995,
  strain_metres: 5000,
  roll_metres: 5000,
  roll_price: 99_999.99,
  post_price: 99_999.99,
}

test "the e page has room for the widest of every value" {
  var farm = nine_kinds()
  farm.put_kind(9, widest_kind)
  screen = on_farm(farm, "e{"j".repeat(8)}{"l".repeat(6)}").screen()
  expect screen.contains(
    "9 ── Twelve chars       50   99.5 m  5,000 m  5,000 m  99,999.99 [99,999.99]"
  )
  expect screen.contains("140.00") and screen.contains("Total 0.00") and not screen.contains("…")
}

test "the report page has room for the widest kind's heading" {
  var farm = Farm.new()
  farm.put_kind(1, widest_kind)
  expect on_farm(farm, " L  p")
    .shows("Twelve chars (50 strands, posts at most 99.5 m apart, strains to 5,000 m)")
}

test "a long fence is divided into equal strains, with a strainer at each division" {
  session = on_strains(long_side)
  expect session.strainers() == [1866, 3533] and session.bought() == [(1, 500, 2500, 7, 123)]
  expect session.braced_posts_and_braces() == (4, 6) and session.total() == "1,736.50"
  expect on_strains("{long_side}p\x1b[F").total() == "1,736.50"
}

test "a fence gets a strainer once it's carried on past the longest strain" {
  short = on_strains(" LLLL ")
  expect short.strainers() == [] and short.total() == "717.50"
  session = on_strains(" LLLL l ")
  expect session.strainers() == [1250] and session.bought() == [(1, 210, 1050, 3, 52)]
  expect session.braced_posts_and_braces() == (3, 4) and session.total() == "792.00"
}

test "strainers are worked out afresh round a gate, and x erases the whole piece" {
  keys = "{long_side}{to(270, 20)}g"
  session = on_strains(keys)
  expect session.strainers() == [1440, 3960] and session.bought() == [(1, 496, 2480, 7, 120)]
  expect session.braced_posts_and_braces() == (6, 8) and session.shopping().gates == 1
  expect session.total() == "1,934.00"

  whole = on_strains("{keys}x")
  expect whole.strainers() == [1866, 3533] and whole.total() == "1,736.50"
  expect on_strains("{keys}x{to(100, 20)}x").farm() == with_strains()
}

test "a changes the whole piece, whose strainers then go by its new kind" {
  keys = "{long_side}{to(100, 20)}2a"
  session = on_strains(keys)
  expect session.strainers() == [] and session.bought() == [(2, 500, 1000, 1, 41)]
  expect session.total() == "276.70"

  set = "{keys}ejlll\r250\re"
  divided = on_strains(set)
  expect divided.strainers() == [2700] and divided.bought() == [(2, 500, 1000, 1, 40)]
  expect divided.total() == "325.50" and on_strains("{set}u").total() == "276.70"
}

test "standing fence gets no strainers, even if it's drawn over" {
  session = on_strains("s{long_side}f{long_side}")
  expect session.shopping().reused.fence == 500 * metre
  expect session.strainers() == [] and session.total() == "0.00"
}

test "each piece of a boundary has its own strainers, until the longest strain is unset" {
  session = on_strains("{pegged(box(50, 50, 1250, 850))}2{pegged([(650, 50), (650, 850)])}")
  expect session.areas() == ["48.00 ha", "48.00 ha"] and session.strainers().size == 14
  expect session.shopping().by_kind.map(part => part.line_posts) == [980, 66]
  expect session.braced_posts_and_braces() == (20, 38)
  expect "{session.app.design.total()}" == "13,208.20"
  expect on_farm(session.farm(), strain_entry("")).total() == "12,585.20"
}

test "the map shows strainers as braced posts, and a kind's mark keeps clear of them" {
  // A step is 50 m, and the mark would be on the first strainer.
  expect on_strains("{long_side}--").shows("●─────■¹─────■──────●")
  expect on_strains("{long_side}{to(190, 20)}").screen().count("■") == 1
}

test "a strainer isn't a joint, so the cursor doesn't snap to it, and x erases all round it" {
  on_strainer = "{long_side}{to(190, 20)}"
  expect on_strains(on_strainer).shows("at 190 m east, 20 m south")
  expect on_strains("{on_strainer}x").farm() == with_strains()
}

test "a strain that rock stretches is marked and has a warning, even if the gap is allowed" {
  var farm = Farm.new()
  farm.put_kind(1, Kind { name: "Fence", gap_limit: 100 * metre, strain_metres: 20 })
  keys = "{pegged([(20, 20), (120, 20)])}r{pegged([(60, 20), (80, 20)])}"
  expect on_farm(farm, keys).shows("●──■──■──!───■──■───●")
  warning = "A strain is 30.1 m long at 67.4 m east, 20 m south."
  expect on_farm(farm, "{keys}n").shows("1 of 1: {warning}")
  expect on_farm(farm, "{keys}p").shows(warning)
  expect not on_farm(farm, "{keys}{strain_entry("31")}e").shows("warning")
}

test "x takes back a gate at a corner, and leaves both sides" {
  session = on_strains("{rectangle}++gx")
  expect session.farm() == on_strains(rectangle).farm()
  expect session.areas() == ["12.00 ha"] and session.total() == "4,616.00"
}

test "g at a corner changes the gate or the opening that's just been put there" {
  session = on_strains(rectangle + each("++gg", "++og"))
  expect session.shopping().gates == 1 and session.areas() == ["12.00 ha"]
  expect session.total() == "4,784.00"
}

test "x away from a corner's gate still erases the side" {
  session = on_strains("{rectangle}++g--{to(20, 100)}x")
  expect session.shopping().gates == 1 and session.total() == "3,805.00"
}

test "x takes back a gate at a corner that's on the edge of the cell" {
  keys = pegged(box(20, 20, 410, 320))
  session = each(on_strains("{keys}{to(410, 20)}-gx"), on_strains(keys).reopened("LLKKjgx"))

  expect session.farm() == on_strains(keys).farm() and session.total() == "4,586.00"
}

test "x takes back a gate at a junction, and leaves the dividing fence" {
  session = on_strains("{divided_at(220)}+++gx")
  expect session.areas() == ["6.00 ha", "6.00 ha"] and session.total() == "5,559.00"
}

test "x takes back a gate at a corner after the farm is reopened" {
  keys = pegged(box(20, 20, 410, 320))
  gated = on_strains(keys).reopened("LLKKjg")
  expect gated.shopping().gates == 1
  expect gated.reopened("LLKKjx").farm() == on_strains(keys).farm()
}

test "once the cursor has moved to a gate's post, g can put a second gate beside it" {
  expect on_strains("{rectangle}L++ghg").shopping().gates == 2
}

const far_side = pegged([(510, 470), (100, 520)])

// The middle peg joins the far side outside its cell, where the second leg is then the nearer.
const wedge = pegged([(380, 330), (220, 500), (260, 340)])

test "tracing standing fence by the pegs that drew it costs nothing" {
  keys = "s{far_side}{wedge}f"
  session = on_strains(keys + pegged(each([(380, 330), (220, 500)], [(220, 500), (380, 330)])))
  expect session.farm() == on_strains(keys).farm()
  expect session.plan().paddocks.is_empty() and session.total() == "0.00"
}

test "tracing new fence by the pegs that drew it doesn't buy it again" {
  once = on_strains(far_side + wedge)
  twice = on_strains(far_side + wedge + wedge)
  expect twice.farm() == once.farm()
  expect once.total() == "2,821.00" and twice.total() == "2,821.00"
}

test "a peg still goes to a joint beside a fence, so that a gap can be closed" {
  branch = "{to(100, 20)}+++jjj {"J".repeat(15)}jj {escape}---"
  keys = "s{pegged([(20, 20), (220, 20)])}{branch}f{pegged([(100, 20), (110, 20)])}"
  session = on_strains(keys)
  expect session.farm().fences.new_wire() == [joining(at(100, 23), at(110, 20))]
  expect session.total() == "157.00"
}

fn Session.dry_paddocks(self) -> Int { @plan().paddocks.count(paddock => paddock.water is :dry) }

test "from far off, a trough stays inside its paddock, and the next one still has a warning" {
  keys = "{divided_at(220)}{to(200, 150)}--t"
  session = on_strains("{keys}n")
  expect session.farm().troughs.keys() == [at(200, 150)] and session.dry_paddocks() == 1
  expect session.shows("1 of 1: Paddock 2 has no water.")
  expect on_strains("{keys}t").farm().troughs.is_empty()
}

test "a trough snaps 10 m to a dividing fence, and waters both sides" {
  session = on_strains("{divided_at(230)}{to(240, 160)}-t")
  expect session.farm().troughs.keys() == [at(230, 160)] and session.dry_paddocks() == 0
}

test "a saved trough stays on the fence that it was snapped to, and t takes it away" {
  var farm = copy on_strains(divided_at(220)).farm()
  farm.add_trough(at(220, 150))
  session = on_farm(farm, "")
  expect session.reopened("").farm() == farm and session.dry_paddocks() == 0
  expect session.reopened("+kkk--t").farm().troughs.is_empty()
}

test "a gate or an opening that's taken back leaves a slight bend where it was pegged" {
  pegs = each([(20, 30), (410, 20), (610, 20)], [(20, 20), (220, 20), (610, 30)])
  pegged_out = on_strains(pegged(pegs))
  keys = pegged(pegs) + to(pegs[1].0, pegs[1].1) + each("g", "o")

  // The farm opens at 50 m a step.
  session = each(on_strains("{keys}x"), on_strains(keys).reopened("++{to(pegs[1].0, pegs[1].1)}x"))

  expect session.farm() == pegged_out.farm()
  expect session.strainers().size == 1 and session.total() == "1,954.50"
}

test "a slanting fence across a stream has one line post for each spot" {
  (stream, fence, posts, total) = each(
    ([(120, 140), (150, 120)], [(130, 150), (180, 60)], 23, "432.50"),
    ([(110, 90), (70, 110)], [(110, 80), (70, 120)], 11, "252.50"),
  )

  session = on_strains("w{pegged(stream)}f{pegged(fence)}")
  expect session.shopping().line_posts == posts and session.total() == total
  expect session.plan().long_gaps().size == 2
}

test "x takes back a corner's gate after a has changed the side beside it" {
  changed = on_strains("{rectangle}++g2a")
  west = joining(at(20, 20), at(20, 320))
  expect changed.farm().fences.is_gateway(joining(at(20, 20), at(24, 20)))
  expect changed.farm().fences.is_of_kind(west, 2) and changed.total() == "3,959.30"

  session = on_strains("{rectangle}++g2ax")
  expect session.shopping().gates == 0 and session.areas() == ["12.00 ha"]
  expect session.farm().fences.is_of_kind(west, 2) and session.total() == "3,791.30"
}

test "a trough doesn't snap with the rock tool" {
  session = on_strains("{divided_at(230)}{to(240, 160)}-rt")
  expect session.farm().troughs.keys() == [at(240, 160)]
  expect session.plan().paddocks.map(paddock => (paddock.top_corner(), paddock.water))
    == [(at(20, 20), :dry), (at(230, 20), :trough)]
}

test "= zooms in, Enter places a peg, and Delete erases" {
  keys = "=\rLLLL\r"
  drawn = on_strains(keys)
  expect drawn.farm().fences.new_wire() == [joining(at(20, 20), at(120, 20))]
  expect drawn.total() == "440.00"

  erased = on_strains("{keys}\x1b[D\x1b[3~")
  expect erased.farm() == with_strains() and erased.total() == "0.00"
}

test "x on a gate that's already there leaves a hole, with no paddock and no warning" {
  session = on_strains("{rectangle}{to(200, 20)}Gx")
  expect session.plan().joint_posts
      .filter(post => post.role is :end)
      .map(post => post.point.x)
      .sorted()
    == [198 * metre, 202 * metre]
  expect session.plan().paddocks.is_empty() and not session.shows("warning")
  expect session.total() == "4,696.00"
}

test "a gate that's taken back leaves its own kind, though the wire on both sides has changed" {
  session = on_strains("{long_side}{to(270, 20)}g2{to(100, 20)}a{to(400, 20)}a{to(270, 20)}x")
  expect session.bought() == [(1, 4, 20, 1, 0), (2, 496, 992, 1, 40)]
    and session.total() == "467.50"
}

test "a stream under a dividing fence waters only the side that has the centres of its squares" {
  session = on_strains("{divided_at(120)}w{pegged([(120, 100), (120, 200)])}n")
  expect session.plan().paddocks.map(paddock => (paddock.top_corner(), paddock.water))
    == [(at(20, 20), :stream), (at(120, 20), :dry)]

  // The other warning is for the gap in the fence over the stream.
  expect session.shows("1 of 2: Paddock 2 has no water.")
}

test "repeating a peg that snapped from outside its cell can draw a new fence" {
  keys = pegged([(30, 370), (250, 350), (210, 360), (500, 430)])
  once = on_strains(keys)
  expect once.farm().fences.joints().has(Point { x: 2094, y: 3537 })
  expect once.total() == "1,809.50"

  twice = on_strains(keys + keys)
  expect twice.farm().fences.new_wire().has(joining(at(250, 350), Point { x: 2115, y: 3543 }))
  expect twice.total() == "2,019.00"
}
