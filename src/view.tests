// A Session runs the view with no terminal. The cursor starts at 20 m east and 20 m south, and
// moves 10 m at a step.

import random
import ./design { Design }
import ./geometry { Point }
import ./helpers { at, box, two_kinds, with_strains }
import ./kinds { Kind }
import ./lines { joining }
import ./posts { PostRole }
import ./saved

const escape = "\x1b"

// Returns the state and the text on an 80 by 24 screen after these keys are typed.
fn type_keys(keys: Str, farm: Farm = Farm.new()) -> (App, Text) {
  var app = App.new(farm), session = ui.Session.new((80, 24))
  session.send_keys(keys, uses_alt: false)
  frame = session.render((edit provider) => with ui.View = edit provider { show(edit app) })
  (app, frame.text())
}

fn screen_after(keys: Str) -> Text { type_keys(keys).1 }

fn design_after(keys: Str) -> Design { type_keys(keys).0.design.value }

test "arrows and letters move the cursor, and Shift moves it further" {
  expect screen_after("").contains("20 m east, 20 m south")
  expect screen_after("l\x1b[B").contains("30 m east, 30 m south")
  expect screen_after("L\x1b[1;2B").contains("70 m east, 70 m south")
}

test "the cursor stops at the edge of the map" {
  expect screen_after("HK").contains("0 m east, 0 m south")
  expect screen_after("------LLLLL").contains("10,000 m east, 0 m south")
}

test "zooming changes the size of a step" {
  expect screen_after("+l").contains("25 m east")
  expect screen_after("-l").contains("40 m east")
}

test "a stream goes on from peg to peg, until Esc" {
  expect screen_after("w ll ll {escape}ll ").contains("· ~~~~~~~~~~· ")
}

test "rock is drawn as a patch, and grass clears it" {
  expect screen_after("r lllj ").count("· ▲▲▲▲▲▲▲▲· ") == 2
  expect screen_after("r lllj ").contains("on rock")
  expect screen_after("r lllj c hh ").count("· ▲▲· ") == 1
}

test "t places a trough, and takes it away again" {
  expect screen_after("t").contains("· T · ")
  expect not screen_after("tt").contains("· T · ")
}

test "new and standing fences look different" {
  expect screen_after(" lll  ").contains("· ●─────● ·")
  expect screen_after("s lll  ").contains("· ●═════● ·")
  expect screen_after(" llljjjj").contains("50 m from the peg")
}

test "the cursor snaps to a slanting fence" {
  expect screen_after(" Lj  hh").contains("at 50.8 m east, 26.2 m south")
}

// The keys that go to a place, in metres, from anywhere within 250 m of the map's corner.
fn to(east: Int, south: Int) -> Text {
  "HHHHHKKKKK"
    + "L".repeat(east / 50)
    + "l".repeat(east % 50 / 10)
    + "J".repeat(south / 50)
    + "j".repeat(south % 50 / 10)
}

// A standing fence round 2.80 ha. Its north side slants across a corner of the cell at 130, 70.
const pasture = "s {to(220, 100)} {to(220, 200)} {to(20, 200)} {to(20, 20)} f"

fn Design.areas(self) -> List<Text> {
  @plan.paddocks
    .filter(paddock => paddock.is_enclosed)
    .map(paddock => report.area(paddock.square_metres))
}

test "the cursor snaps to a fence that crosses a corner of its cell" {
  expect design_after(pasture).areas() == ["2.80 ha"]
  expect screen_after("{pasture}{to(130, 70)}").contains("at 132.1 m east, 64.8 m south")
}

test "the cursor snaps to a fence that's outside its cell, but has a dot under it" {
  expect screen_after("s {to(220, 60)} f{to(90, 40)}").contains("at 91.2 m east, 34.2 m south")
}

test "the cursor stays where it is beside a slanting fence" {
  expect screen_after("{pasture}{to(130, 80)}").contains("at 130 m east, 80 m south")
  expect screen_after("{pasture}{to(130, 70)}+++").contains("at 130 m east, 70 m south")
}

test "a fence that's run up to a slanting side divides the pasture" {
  design = design_after("{pasture}{to(130, 200)} {to(130, 70)} ")
  expect design.areas() == ["1.75 ha", "1.05 ha"]
  expect design.plan.joint_posts.filter(post => not post.is_standing).map(post => post.role)
    == [:junction, :junction]
  list = design.shopping
  expect (list.wire_metres, list.braces, list.line_posts) == (542, 2, 22)
}

test "tracing over part of a slanting side costs nothing" {
  design = design_after("{pasture}{to(30, 30)} {to(180, 90)} ")
  expect design.shopping == design_after(pasture).shopping
  expect design.shopping.wire_metres == 0 and design.areas() == ["2.80 ha"]
}

test "a gate goes in a fence that crosses a corner of the cell" {
  design = design_after("{pasture}{to(130, 70)}g")
  list = design.shopping
  expect (list.gates, list.braced_posts, list.braces, list.wire_metres) == (1, 2, 2, 0)
  expect design.areas() == ["2.80 ha"]
}

test "x erases a fence that crosses a corner of the cell" {
  design = design_after("{pasture}{to(130, 70)}x")
  expect design.plan.paddocks.is_empty() and design.shopping.reused.fence == 480 * metre
}

test "a trough goes on a fence that crosses a corner of the cell, and comes off again" {
  once = design_after("{pasture}{to(130, 70)}t")
  expect once.farm.troughs.keys() == [Point { x: 1321, y: 648 }]
  expect once.plan.paddocks[0].water == :trough
  twice = design_after("{pasture}{to(130, 70)}tt")
  expect twice.farm.troughs.is_empty() and twice.plan.paddocks[0].water == :dry
}

test "a second t takes the trough away, even with another tool" {
  expect design_after("{pasture}{to(130, 70)}trt").farm.troughs.is_empty()
}

test "a second peg ends a line whose first is outside the cell" {
  drawn = "{pasture}{to(130, 200)} {to(130, 70)} "
  expect not screen_after(drawn).contains("from the peg")
  expect screen_after("{drawn} jjj") == screen_after("{drawn}{escape}jjj")
}

test "x takes back a gate that went in outside the cell, and leaves the wire beside it" {
  // This is the pasture's slanting side at ten times the size, so both gate posts are outside too.
  on_fence = "---s LLLLJjjj fHHHHKKLLlJ"
  expect design_after("{on_fence}g").shopping.gates == 1
  expect design_after("{on_fence}gx").farm == design_after(on_fence).farm
}

test "a fence that would end on rock is refused, and the peg stays" {
  expect screen_after("r  fL H ")
    .contains("That would put a post on rock, at 20 m east, 20 m south.")
  expect screen_after("r  fL H l  ").contains("▲▲●───────●")
}

test "a fence can be erased, and that can be undone and redone" {
  drawn = "●─────●"
  expect not screen_after(" lll  hx").contains(drawn)
  expect screen_after(" lll  hxu").contains(drawn)
  expect not screen_after(" lll  hxuU").contains(drawn)
  expect screen_after("x").contains("There's no fence here.")
  expect screen_after("tutU").contains("There's nothing to redo.")
}

test "a gate or an opening goes in the fence under the cursor" {
  expect screen_after(" llll  hhg").contains("●───G───●")
  expect screen_after(" llll  hhgo").contains("●───O───●")
  expect screen_after(" llll  hhgx").contains("●───────●")
  expect screen_after("g").contains("Put the cursor on a fence first.")
}

test "closing a loop makes a paddock, and the lists follow each change" {
  loop_keys = " LL J HH K  "
  screen = screen_after(loop_keys)
  expect screen.contains("1 0.50 ha         NO WATER") and screen.contains("1,200 m")
  expect screen_after("{loop_keys}ljt").contains("1 0.50 ha           trough")
  expect screen_after("{loop_keys}Lo").contains("1 0.50 ha    OPEN NO WATER")
  expect not screen_after("{loop_keys}Log").contains("OPEN")
  expect screen_after("{loop_keys}u").contains("None yet")
}

test "posts are marked by their role, and ordinary ones show from close up" {
  expect screen_after(" L Lj  ").contains("●─────────◆")
  expect screen_after("+++ LL Lj  ").contains("●─────────•─────────◆")
}

test "a gap that's too long is marked" {
  expect screen_after("llr l hhh f L  ").contains("●───!─────●")
}

test "n visits each warning in turn" {
  open_and_dry = " LL J HH K  Lo"
  expect screen_after(open_and_dry).contains("2 warnings")
  expect screen_after("{open_and_dry}Jn").contains("1 of 2: Paddock 1 is open")
  expect screen_after("{open_and_dry}Jnn").contains("2 of 2: Paddock 1 has no water.")
  expect screen_after("{open_and_dry}Jnnng").contains("1 warning:")
  expect screen_after("n").contains("There are no warnings.")
}

test "the report and the help cover the map, and scroll" {
  expect screen_after(" L  p").contains("To buy for 50 m of new fence")
  expect screen_after("?").contains("Moving") and not screen_after("?").contains("Map:")
  expect screen_after("?\x1b[F").contains("too far apart")
  expect screen_after(each("pp", "??", "p{escape}", "?p{escape}")) == screen_after("")
  expect screen_after("pt{escape}") == screen_after("")
}

test "the strands and the longest gap can be changed, within their ranges" {
  expect screen_after(" L  >]").contains("5 strands, gaps to 6.5 m")
  expect screen_after(" L  >").contains("250 m") and screen_after(" L  >u").contains("200 m")
  expect screen_after(" L  [[").contains("Line posts               9")
  expect screen_after("<<<<").contains("A fence has from 1 to 50 strands.")
  expect screen_after("[".repeat(12)).contains("The longest gap can be from 0.5 m to 100 m.")
}

test "z shows the whole farm" {
  screen = screen_after(" LLLLLLLL  z")
  expect screen.contains("Map: 20 m a step") and screen.count("●") == 2
}

// Moves and pegs are listed several times, so that random typing builds something.
const common_keys = "hjklHJKLhjklJL      ffswrcgGoOtxuUnz+-[]<>pp12aee\r\r\x1b"

test "no keys make the view panic, on a screen of any size" (seed: u64, columns: u8, rows: u8) {
  var rng = random.new(seed), app = App.new(two_kinds())
  var session = ui.Session.new((columns % 100, rows % 30))
  for _ in 0..15 {
    for _ in 0..10 {
      session.send_keys("{Char(common_keys[rng.below(common_keys.size)])}", uses_alt: false)
    }

    _ = session.render((edit provider) => with ui.View = edit provider { show(edit app) })
    if app.page is :report { session.send_keys("p") }
  }
}

test "undo goes back through every farm that was drawn, and redo comes forward again" (seed: u64) {
  set_time_limit(120s)
  var rng = random.new(seed), app = App.new(two_kinds()), session = ui.Session.new((80, 24))
  var farms: List<Farm> = [two_kinds()]
  keys = "hjklHJKLhjklJL      ffswrcgGoOtx[]<>12a"
  for _ in 0..60 {
    press(edit app, edit session, "{Char(keys[rng.below(keys.size)])}")
    if app.design.farm != farms[farms.size - 1] { farms.push(app.design.farm) }
  }

  for farm in reverse farms {
    expect app.design.farm == farm
    press(edit app, edit session, "u")
  }

  for farm in farms {
    expect app.design.farm == farm
    press(edit app, edit session, "U")
  }
}

fn press(edit app: App, edit session: ui.Session, key: Str) {
  session.send_keys(key, uses_alt: false)
  _ = session.render((edit provider) => with ui.View = edit provider { show(edit app) })
}

test "rock that's marked from close up goes under the cursor, and can be cleared there" {
  expect screen_after("++hkr  ").contains("18 m east, 18 m south, on rock")
  expect screen_after("+++r llll ").contains("24 m east, 20 m south, on rock")
  expect screen_after("w  ++hkc  ").contains("18 m east, 18 m south, on grass")
}

// Types on a farm whose kinds are Boundary and Electric.
fn with_kinds(keys: Str) -> (App, Text) { type_keys(keys, two_kinds()) }

// The keys that draw one line, between places that are within 500 m of the map's corner.
fn stroke(from: (Int, Int), end: (Int, Int)) -> Text {
  "{to(0, 0)}{to(from.0, from.1)} {to(0, 0)}{to(end.0, end.1)} {escape}"
}

// Each kind's number, metres of fence, metres of wire, rolls and line posts.
fn App.bought(self) -> List<(Int, Int, Int, Int, Int)> {
  @design.shopping.by_kind.map(
    part => (part.number, part.new_fence / metre, part.wire_metres, part.rolls, part.line_posts)
  )
}

fn App.new_posts(self, role: PostRole) -> Int {
  @design.plan.joint_posts.count(post => post.role == role and not post.is_standing)
}

fn App.braced_posts_and_braces(self) -> (Int, Int) {
  (@design.shopping.braced_posts, @design.shopping.braces)
}

// What follows "Total" on the screen.
fn total_on(screen: Str) -> Text {
  rest = screen.cut_text("Total").1 else return "not shown"
  rest.cut_text("│").0.replace("┃", "").trim()
}

const eight_paddocks = "1 LLLLLLLL JJJJJJ HHHHHHHH KKKKKK {escape}2"
  + [120, 220, 320].map(east => stroke((east, 20), (east, 320))).join("")
  + stroke((20, 170), (420, 170))

test "a boundary and its divisions are each bought as their own kind" {
  (app, screen) = with_kinds(eight_paddocks)
  expect app.design.areas() == List.filled(8, "1.50 ha") and screen.count("1.50 ha") == 8
  expect app.bought() == [(1, 1400, 7000, 18, 340), (2, 1300, 2600, 3, 104)]
  expect app.braced_posts_and_braces() == (15, 19)
  expect total_on(screen) == "5,347.30" and screen.contains("9,600 m")
  expect total_on(with_kinds("{eight_paddocks}p\x1b[F").1) == "5,347.30"
}

const overlapping = "1{stroke((20, 20), (120, 20))}2{stroke((70, 20), (220, 20))}"

test "one kind carries on from another at a change post" {
  (app, screen) = with_kinds(overlapping)
  expect app.bought() == [(1, 100, 500, 2, 24), (2, 100, 200, 1, 8)]
  expect (app.new_posts(:end), app.new_posts(:change)) == (2, 1)
  expect app.braced_posts_and_braces() == (3, 4) and total_on(screen) == "583.10"
  expect with_kinds("{overlapping}p").1.contains("Change                   1")
}

test "a changes a piece to the kind in hand, and pieces that become alike are one run" {
  keys = "{overlapping}1{to(170, 20)}a"
  (app, screen) = with_kinds(keys)
  expect app.design.plan.runs.size == 1 and app.bought() == [(1, 200, 1000, 3, 49)]
  expect app.braced_posts_and_braces() == (2, 2) and total_on(screen) == "717.50"
  expect with_kinds("{keys}u").0.design.farm == with_kinds(overlapping).0.design.farm
}

test "standing fence has no kind, and balances any" {
  keys = "s{stroke((20, 20), (120, 20))}f2{stroke((20, 20), (220, 20))}"
  (app, screen) = with_kinds(keys)
  expect app.bought() == [(2, 100, 200, 1, 8)] and app.braced_posts_and_braces() == (1, 1)
  expect app.new_posts(:change) == 0 and total_on(screen) == "131.10"

  (refused, told) = with_kinds("{keys}{to(70, 20)}a")
  expect told.contains("Put the cursor on new wire") and refused.revision == app.revision
}

test "a is refused on grass, and in a gate or an opening" {
  keys = each("", " LL HgJ", " LL Hg", " LL Ho")
  (app, screen) = with_kinds("{keys}2a")
  expect screen.contains("Put the cursor on new wire")
  expect app.design.farm == with_kinds(keys).0.design.farm
}

test "an unpriced gate makes the total a least, until it's taken back" {
  var farm = two_kinds()
  farm.set_price(:gate, none)
  keys = "2{stroke((20, 20), (120, 20))}{to(70, 20)}g"
  (gated, screen) = type_keys(keys, farm)
  expect gated.bought() == [(2, 96, 192, 1, 6)] and gated.braced_posts_and_braces() == (4, 4)
  expect gated.design.shopping.gates == 1 and total_on(screen) == "at least 244.70"
  printed = type_keys("{keys}p\x1b[F", farm).1
  expect total_on(printed) == "at least 244.70" and printed.count("Unpriced") == 1
  expect printed.contains("Unpriced, and left out: Gates")

  (whole, after) = type_keys("{keys}1x", farm)
  expect whole.design.plan.runs.size == 1 and whole.bought() == [(2, 100, 200, 1, 8)]
  expect total_on(after) == "171.10"
}

test "the gap and the strands change for the kind in hand alone" {
  keys =
    "w{stroke((70, 0), (70, 60))}f1{stroke((20, 20), (120, 20))}2{stroke((20, 40), (120, 40))}1"
  expect with_kinds("{keys}n").1
    .contains("1 of 1: Posts are 5.1 m apart at 69.9 m east, 20 m south.")
  (app, screen) = with_kinds("{keys}]]]>n")
  expect screen.contains("There are no warnings.") and screen.contains("6 strands, gaps to 5.5 m")
  expect app.design.farm.kinds.at(2) == two_kinds().kinds.at(2)
}

test "the screen names the kind in hand, and the kind under the cursor" {
  expect with_kinds("").1.contains("In hand: 1 Boundary")
  expect with_kinds("2").1.contains("In hand: 2 Electric")
  refused = with_kinds("23").1
  expect refused.contains("There's no kind 3.") and refused.contains("In hand: 2 Electric")
  expect with_kinds("{overlapping}{to(70, 20)}").1.contains("Cursor on Boundary")
  expect with_kinds("{overlapping}1{to(170, 20)}").1.contains("Cursor on Electric")
  expect not with_kinds(each("{overlapping}j", "s LL H")).1.contains("Cursor on")
}

test "a line can go on in another kind from its last peg" {
  expect with_kinds(" LL 2LL ").0.design.farm == with_kinds(overlapping).0.design.farm
}

test "a total that's too long for its row is still shown whole" {
  var farm = Farm.new()
  farm.put_kind(1, Kind { name: "Gold", strands: 50, roll_metres: 1, roll_price: 99_999.99 })
  screen = type_keys(" LL ", farm).1
  expect total_on(screen) == "at least" and screen.contains(" 499,999,950.00│")
}

test "if there are several kinds, each piece of new wire is marked with its number" {
  expect with_kinds(overlapping).1.contains("●──────¹────────────■──────²────────────●")
  expect with_kinds("2 jjjj  ").1.contains("· ² · ")
  expect with_kinds("2 LLjjj  ").1.count("²") == 1
  expect with_kinds("s lll  ").1.contains("●═════●")

  // From close up most of it is out of sight, so the mark is on what can be seen.
  expect with_kinds("{overlapping}+++").1.count("²") == 1
}

fn nine_kinds() -> Farm {
  var farm = two_kinds()
  for number in 3..=9 { farm.add_kind("Long name {number}{number}") }
  farm
}

test "with nine kinds, each has its own colour and mark, and the map page shows all that it did" {
  keys =
    kind_numbers.map(number => "{number}{stroke((20, 20 * number), (120, 20 * number))}").join("")
  var app = App.new(nine_kinds()), session = ui.Session.new((80, 24))
  session.send_keys(
    "{keys}{stroke((20, 20), (20, 180))}{stroke((120, 20), (120, 180))}hhh",
    uses_alt: false,
  )
  frame = session.render((edit provider) => with ui.View = edit provider { show(edit app) })
  screen = frame.text()
  marks = "¹²³⁴⁵⁶⁷⁸⁹".char_list().map(mark => "─{mark}─")
  expect marks.all(mark => screen.contains(mark))
  marked =
    frame.runs().flat_map(row => row.filter(run => marks.any(mark => run.text.contains(mark))))
  expect Set.of(marked.map(run => "{run.style.color}")).size == 9
  expect screen.contains("In hand: 9 Long name 99") and screen.contains("Cursor on Long name 99")
  expect screen.count("0.20 ha") == 8 and screen.contains("8 warnings") and not screen.contains("…")
  expect total_on(screen).starts_with("at least ")
}

// The keys that type each of these into a slot, moving on with `step` after each.
fn entries(values: [Str], step: Str) -> Text { values.map(value => "\r{value}\r{step}").join("") }

const set_up = "e{entries(["Boundary", "5", "4", "", "400", "90", "7.50"], "l")}"
  + "aElectric\rl{entries(["2", "12", "", "1,000", "65.5", "3.20"], "l")}"
  + "j{entries(["28", "12", "15", "140"], "j")}"

test "kinds and prices are typed on the e page, and each change can be undone" {
  (app, screen) = type_keys(set_up)
  expect app.design.farm == two_kinds()
  expect screen.contains(
    "2 ── Electric            2     12 m    unset  1,000 m      65.50       3.20"
  )
  expect screen.contains("Gate         [   140.00]")
  expect design_after(set_up + "u".repeat(15)).farm != Farm.new()
  expect design_after(set_up + "u".repeat(16)).farm == Farm.new()
  expect design_after(set_up + "u".repeat(16) + "U".repeat(16)).farm == two_kinds()
  expect screen_after(each("ee", "e{escape}", "ep{escape}")) == screen_after("")
}

test "typing a name doesn't quit or open another page" {
  var app = App.new(two_kinds()), session = ui.Session.new((80, 24))
  keys = "eaEquine pen?\r"
  if each(true, false) {
    press(edit app, edit session, keys)
  } else {
    for key in keys.chars { press(edit app, edit session, "{key}") }
  }

  expect not session.has_quit() and app.page == :kinds
  expect app.design.farm.kinds.at(3) == Kind { name: "Equine pen?" }
}

test "a bad value is refused with the reason, and the old one stays" {
  added = "eaEquine pen?\r"
  (keys, reason) = each(
    ("\rBoundary\r", "Another kind has that name."),
    ("aBoundary\r", "Another kind has that name."),
    ("llll\r0\r", "A roll has from 1 to 5,000 whole metres."),
    ("lllll\r1.234\r", "A price is from 0.00 to 99,999.99, with at most two places."),
    ("j\r-5\r", "A price is from 0.00 to 99,999.99, with at most two places."),
  )

  (app, screen) = with_kinds(added + keys)
  expect screen.contains(reason) and app.design.farm == with_kinds(added).0.design.farm
}

test "a refused entry can be mended, and Esc abandons one" {
  expect with_kinds("el\r55\r\x7f\x7f7\r").0.design.farm.kinds.at(1).strands == 7
  expect with_kinds(each("e\rOther", "eaOther", "e\rElectric\r") + escape).1 == with_kinds("e").1
  expect with_kinds("e\rOther{escape}\rA\r").0.design.farm.kinds.at(1).name == "A"
}

test "an empty entry unsets a price, and 0.00 counts as priced" {
  gate_price = "2 LL Hgejjjjj\r"
  expect total_on(with_kinds("{gate_price}\re").1) == "at least 244.70"
  expect total_on(with_kinds("{gate_price}\r\r0.00\re").1) == "244.70"
}

test "a kind can't be removed if it's in use or the last, and a tenth can't be added" {
  (app, screen) = with_kinds("{eight_paddocks}ejx")
  expect screen.contains("Electric is in use, at ") and app.design.farm.kinds == two_kinds().kinds
  expect screen_after("ex").contains("A farm needs at least one kind of fence.")
  expect with_kinds("ejjx").1.contains("Move to a kind first.")
  expect type_keys("ea", nine_kinds()).1.contains("A farm has at most nine kinds of fence.")
}

test "removing a kind leaves the others their fences and their keys" {
  (app, screen) = with_kinds("2 LL {escape}exe1")
  expect app.bought() == [(2, 100, 200, 1, 8)] and screen.contains("There's no kind 1.")
  expect screen.contains("In hand: 2 Electric")
  expect with_kinds("exu").0.design.farm == two_kinds()
}

test "if the kind in hand is removed or undone, the first one takes its place" {
  (app, screen) = with_kinds(each("2ejxe", "eaThird\re3u") + " LL ")
  expect screen.contains("In hand: 1 Boundary") and app.bought() == [(1, 100, 500, 2, 24)]
}

test "the e page shows nine kinds and the prices at 80 by 24, and scrolls on a smaller screen" {
  screen = type_keys("e", nine_kinds()).1
  expect ["[Boundary    ]", "9 ── Long name 99", "140.00"].all(text => screen.contains(text))
  expect screen.contains(
    "│                            Longest  Longest                       Per line   │"
  )
  expect screen.contains(
    "│     Name          Strands      gap   strain     Roll   Per roll       post   │"
  )
  expect not screen.contains("…")

  var app = App.new(nine_kinds()), session = ui.Session.new((80, 10))
  session.send_keys("e" + "j".repeat(20))
  frame = session.render((edit provider) => with ui.View = edit provider { show(edit app) })
  expect frame.text().contains("[   140.00]")
}

test "any keys on the e page leave a farm that can be saved, and undone to the start" (seed: u64) {
  var rng = random.new(seed), app = App.new(two_kinds()), session = ui.Session.new((80, 24))
  press(edit app, edit session, " LL 2JJ e")
  start = app.design.farm
  moves = ["h", "j", "j", "k", "l", "x"]
  for _ in 0..25 {
    keys = if rng.chance(0.5) {
      "{moves[rng.below(moves.size)]}"
    } else {
      "{if rng.chance(0.3) { "a" } else { "\r" }}{rng.below(60)}\r"
    }

    press(edit app, edit session, keys)
    if app.sheet.entry is not none { press(edit app, edit session, escape) }
    expect saved.decode(saved.encode(app.design.farm)) == app.design.farm
  }

  press(edit app, edit session, "u".repeat(app.revision - 2))
  expect app.design.farm == start
}

// The keys that type the first kind's longest strain, when the e page is first opened.
fn strain_entry(typed: Str) -> Text { "elll\r{typed}\r" }

fn App.first_strain(self) -> Int? {
  @design.farm.kinds.at(1).strain_metres.map(longest => Int(longest))
}

test "a longest strain is typed on the e page, where it can be unset and undone" {
  longest = each(20, 5000)
  keys = strain_entry("{longest}")
  (app, screen) = with_kinds(keys)
  expect app.first_strain() == longest and screen.contains("{longest.with_commas()} m]")
  expect with_kinds(keys + each("u", "\r\r")).0.design.farm == two_kinds()
  expect with_kinds("{keys}\r\ru").0.first_strain() == longest
  expect with_kinds("{keys}aNew\r").0.design.farm.kinds.at(3).strain_metres is none
}

test "a bad longest strain is refused with the reason, and the old one stays" {
  (app, screen) = with_kinds("{strain_entry("200")}\r{each("19", "5,001", "150.5")}\r")
  expect screen.contains("The longest strain can be from 20 to 5,000 whole metres.")
  expect app.first_strain() == 200
}

const widest_kind = Kind {
  name: "Twelve chars",
  strands: 50,
  gap_limit: 995,
  strain_metres: 5000,
  roll_metres: 5000,
  roll_price: 99_999.99,
  post_price: 99_999.99,
}

test "the e page has room for the widest of every value" {
  var farm = nine_kinds()
  farm.put_kind(9, widest_kind)
  screen = type_keys("e{"j".repeat(8)}{"l".repeat(6)}", farm).1
  expect screen.contains(
    "9 ── Twelve chars       50   99.5 m  5,000 m  5,000 m  99,999.99 [99,999.99]"
  )
  expect screen.contains("140.00") and screen.contains("Total 0.00") and not screen.contains("…")
}

test "the report page has room for the widest kind's heading" {
  var farm = Farm.new()
  farm.put_kind(1, widest_kind)
  expect type_keys(" L  p", farm).1
    .contains("Twelve chars (50 strands, posts at most 99.5 m apart, strains to 5,000 m)")
}

// Types on a farm of Boundary, whose longest strain is 200 m, and Electric, which has none.
fn strained(keys: Str) -> (App, Text) { type_keys(keys, with_strains()) }

// The keys that go to a place from anywhere within 1,250 m of the map's corner.
fn far_to(east: Int, south: Int) -> Text { to(0, 0).repeat(4) + to(east, south) }

// How far east each strainer is, in decimetres.
fn App.strainers(self) -> List<Int> {
  @design.plan.runs.flat_map(run => run.strainers.map(post => Int(post.x))).sorted()
}

const long_side = " {far_to(520, 20)} {escape}"

test "a long fence is divided into equal strains, with a strainer at each division" {
  (app, screen) = strained(long_side)
  expect app.strainers() == [1866, 3533] and app.bought() == [(1, 500, 2500, 7, 123)]
  expect app.braced_posts_and_braces() == (4, 6) and total_on(screen) == "1,736.50"
  expect total_on(strained("{long_side}p\x1b[F").1) == "1,736.50"
}

test "a fence gets a strainer once it's carried on past the longest strain" {
  (short, before) = strained(" LLLL ")
  expect short.strainers() == [] and total_on(before) == "717.50"
  (app, screen) = strained(" LLLL l ")
  expect app.strainers() == [1250] and app.bought() == [(1, 210, 1050, 3, 52)]
  expect app.braced_posts_and_braces() == (3, 4) and total_on(screen) == "792.00"
}

test "strainers are worked out afresh round a gate, and x erases the whole piece" {
  keys = "{long_side}{far_to(270, 20)}g"
  (app, screen) = strained(keys)
  expect app.strainers() == [1440, 3960] and app.bought() == [(1, 496, 2480, 7, 120)]
  expect app.braced_posts_and_braces() == (6, 8) and app.design.shopping.gates == 1
  expect total_on(screen) == "1,934.00"

  (whole, after) = strained("{keys}x")
  expect whole.strainers() == [1866, 3533] and total_on(after) == "1,736.50"
  expect strained("{keys}x{far_to(100, 20)}x").0.design.farm == with_strains()
}

test "a changes the whole piece, whose strainers then go by its new kind" {
  keys = "{long_side}{far_to(100, 20)}2a"
  (app, screen) = strained(keys)
  expect app.strainers() == [] and app.bought() == [(2, 500, 1000, 1, 41)]
  expect total_on(screen) == "276.70"

  set = "{keys}ejlll\r250\re"
  (divided, after) = strained(set)
  expect divided.strainers() == [2700] and divided.bought() == [(2, 500, 1000, 1, 40)]
  expect total_on(after) == "325.50" and total_on(strained("{set}u").1) == "276.70"
}

test "standing fence gets no strainers, even if it's drawn over" {
  (app, screen) = strained("s{long_side}f{far_to(20, 20)}{long_side}")
  expect app.design.shopping.reused.fence == 500 * metre
  expect app.strainers() == [] and total_on(screen) == "0.00"
}

test "each piece of a boundary has its own strainers, until the longest strain is unset" {
  corners = [(50, 50), (1250, 50), (1250, 850), (50, 850), (50, 50)]
  keys = corners.map(((east, south)) => "{far_to(east, south)} ").join("")
    + "{escape}2{far_to(650, 50)} {far_to(650, 850)} {escape}"
  var app = App.new(with_strains()), session = ui.Session.new((80, 24))
  press(edit app, edit session, keys)
  expect app.design.areas() == ["48.00 ha", "48.00 ha"] and app.strainers().size == 14
  expect app.design.shopping.by_kind.map(part => part.line_posts) == [980, 66]
  expect app.braced_posts_and_braces() == (20, 38)
  expect "{app.design.total()}" == "13,208.20"
  expect total_on(type_keys(strain_entry(""), app.design.farm).1) == "12,585.20"
}

test "the map shows strainers as braced posts, and a kind's mark keeps clear of them" {
  // A step is 50 m, and the mark would be on the first strainer.
  expect strained("{long_side}--").1.contains("●─────■¹─────■──────●")
  expect strained("{long_side}{far_to(190, 20)}").1.count("■") == 1
}

test "a strainer isn't a joint, so the cursor doesn't snap to it, and x erases all round it" {
  on_strainer = "{long_side}{far_to(190, 20)}"
  expect strained(on_strainer).1.contains("at 190 m east, 20 m south")
  expect strained("{on_strainer}x").0.design.farm == with_strains()
}

test "a strain that rock stretches is marked and has a warning, even if the gap is allowed" {
  var farm = Farm.new()
  farm.put_kind(1, Kind { name: "Fence", gap_limit: 100 * metre, strain_metres: 20 })
  keys = "{stroke((20, 20), (120, 20))}r{stroke((60, 20), (80, 20))}"
  expect type_keys(keys, farm).1.contains("●──■──■──!───■──■───●")
  warning = "A strain is 30.1 m long at 67.4 m east, 20 m south."
  expect type_keys("{keys}n", farm).1.contains("1 of 1: {warning}")
  expect type_keys("{keys}p", farm).1.contains(warning)
  expect not type_keys("{keys}{strain_entry("31")}e", farm).1.contains("warning")
}

// The keys that peg out a line, at 10 m a step, and leave the cursor on its last peg.
fn pegged(pegs: [(Int, Int)]) -> Text {
  pegs.map(((east, south)) => "{far_to(east, south)} ").join("") + escape
}

// Quits, opens the farm again, and types these keys.
fn App.reopened(self, keys: Str) -> (App, Text) {
  type_keys(keys, saved.decode(saved.encode(@design.farm)))
}

const rectangle = pegged(box(20, 20, 420, 320))

// The rectangle, divided at this many metres east.
fn divided_at(east: Int) -> Text { rectangle + pegged([(east, 320), (east, 20)]) }

test "x takes back a gate at a corner, and leaves both sides" {
  (app, screen) = strained("{rectangle}++gx")
  expect app.design.farm == strained(rectangle).0.design.farm
  expect app.design.areas() == ["12.00 ha"] and total_on(screen) == "4,616.00"
}

test "g at a corner changes the gate or the opening that's just been put there" {
  (app, screen) = strained(rectangle + each("++gg", "++og"))
  expect app.design.shopping.gates == 1 and app.design.areas() == ["12.00 ha"]
  expect total_on(screen) == "4,784.00"
}

test "x away from a corner's gate still erases the side" {
  (app, screen) = strained("{rectangle}++g--{far_to(20, 100)}x")
  expect app.design.shopping.gates == 1 and total_on(screen) == "3,805.00"
}

test "x takes back a gate at a corner that's on the edge of the cell" {
  keys = pegged(box(20, 20, 410, 320))
  (app, screen) = each(strained("{keys}{far_to(410, 20)}-gx"), strained(keys).0.reopened("LLKKjgx"))

  expect app.design.farm == strained(keys).0.design.farm and total_on(screen) == "4,586.00"
}

test "x takes back a gate at a junction, and leaves the dividing fence" {
  (app, screen) = strained("{divided_at(220)}+++gx")
  expect app.design.areas() == ["6.00 ha", "6.00 ha"] and total_on(screen) == "5,559.00"
}

test "x takes back a gate at a corner after the farm is reopened" {
  keys = pegged(box(20, 20, 410, 320))
  gated = strained(keys).0.reopened("LLKKjg").0
  expect gated.design.shopping.gates == 1
  expect gated.reopened("LLKKjx").0.design.farm == strained(keys).0.design.farm
}

test "once the cursor has moved to a gate's post, g can put a second gate beside it" {
  expect strained("{rectangle}L++ghg").0.design.shopping.gates == 2
}

const far_side = pegged([(510, 470), (100, 520)])

// The middle peg joins the far side outside its cell, where the second leg is then the nearer.
const wedge = pegged([(380, 330), (220, 500), (260, 340)])

test "tracing standing fence by the pegs that drew it costs nothing" {
  keys = "s{far_side}{wedge}f"
  (app, screen) = strained(keys + pegged(each([(380, 330), (220, 500)], [(220, 500), (380, 330)])))
  expect app.design.farm == strained(keys).0.design.farm
  expect app.design.plan.paddocks.is_empty() and total_on(screen) == "0.00"
}

test "tracing new fence by the pegs that drew it doesn't buy it again" {
  (once, before) = strained(far_side + wedge)
  (twice, after) = strained(far_side + wedge + wedge)
  expect twice.design.farm == once.design.farm
  expect total_on(before) == "2,821.00" and total_on(after) == "2,821.00"
}

test "a peg still goes to a joint beside a fence, so that a gap can be closed" {
  branch = "{to(100, 20)}+++jjj {"J".repeat(15)}jj {escape}---"
  keys = "s{pegged([(20, 20), (220, 20)])}{branch}f{pegged([(100, 20), (110, 20)])}"
  (app, screen) = strained(keys)
  expect app.design.farm.fences.new_wire() == [joining(at(100, 23), at(110, 20))]
  expect total_on(screen) == "157.00"
}

fn App.dry_paddocks(self) -> Int {
  @design.plan.paddocks.count(paddock => paddock.water is :dry)
}

test "from far off, a trough stays inside its paddock, and the next one still has a warning" {
  keys = "{divided_at(220)}{far_to(200, 150)}--t"
  (app, screen) = strained("{keys}n")
  expect app.design.farm.troughs.keys() == [at(200, 150)] and app.dry_paddocks() == 1
  expect screen.contains("1 of 1: Paddock 2 has no water.")
  expect strained("{keys}t").0.design.farm.troughs.is_empty()
}

test "a trough snaps 10 m to a dividing fence, and waters both sides" {
  app = strained("{divided_at(230)}{far_to(240, 160)}-t").0
  expect app.design.farm.troughs.keys() == [at(230, 160)] and app.dry_paddocks() == 0
}

test "a saved trough stays on the fence that it was snapped to, and t takes it away" {
  var farm = strained(divided_at(220)).0.design.farm
  farm.add_trough(at(220, 150))
  app = App.new(farm)
  expect app.reopened("").0.design.farm == farm and app.dry_paddocks() == 0
  expect app.reopened("+kkk--t").0.design.farm.troughs.is_empty()
}

test "a gate or an opening that's taken back leaves a slight bend where it was pegged" {
  pegs = each([(20, 30), (410, 20), (610, 20)], [(20, 20), (220, 20), (610, 30)])
  pegged_out = strained(pegged(pegs)).0
  keys = pegged(pegs) + far_to(pegs[1].0, pegs[1].1) + each("g", "o")

  // The farm opens at 50 m a step.
  (app, screen) =
    each(strained("{keys}x"), strained(keys).0.reopened("++{far_to(pegs[1].0, pegs[1].1)}x"))

  expect app.design.farm == pegged_out.design.farm
  expect app.strainers().size == 1 and total_on(screen) == "1,954.50"
}

test "a slanting fence across a stream has one line post for each spot" {
  (stream, fence, posts, total) = each(
    ([(120, 140), (150, 120)], [(130, 150), (180, 60)], 23, "432.50"),
    ([(110, 90), (70, 110)], [(110, 80), (70, 120)], 11, "252.50"),
  )

  (app, screen) = strained("w{pegged(stream)}f{pegged(fence)}")
  expect app.design.shopping.line_posts == posts and total_on(screen) == total
  expect app.design.plan.long_gaps().size == 2
}

test "x takes back a corner's gate after a has changed the side beside it" {
  (changed, before) = strained("{rectangle}++g2a")
  west = joining(at(20, 20), at(20, 320))
  expect changed.design.farm.fences.is_gateway(joining(at(20, 20), at(24, 20)))
  expect changed.design.farm.fences.is_of_kind(west, 2) and total_on(before) == "3,959.30"

  (app, after) = strained("{rectangle}++g2ax")
  expect app.design.shopping.gates == 0 and app.design.areas() == ["12.00 ha"]
  expect app.design.farm.fences.is_of_kind(west, 2) and total_on(after) == "3,791.30"
}

test "a trough doesn't snap with the rock tool" {
  app = strained("{divided_at(230)}{far_to(240, 160)}-rt").0
  expect app.design.farm.troughs.keys() == [at(240, 160)]
  expect app.design.plan.paddocks.map(paddock => (paddock.top_corner(), paddock.water))
    == [(at(20, 20), :dry), (at(230, 20), :trough)]
}

test "= zooms in, Enter places a peg, and Delete erases" {
  keys = "=\rLLLL\r"
  (drawn, before) = strained(keys)
  expect drawn.design.farm.fences.new_wire() == [joining(at(20, 20), at(120, 20))]
  expect total_on(before) == "440.00"

  (erased, after) = strained("{keys}\x1b[D\x1b[3~")
  expect erased.design.farm == with_strains() and total_on(after) == "0.00"
}

test "x on a gate that's already there leaves a hole, with no paddock and no warning" {
  (app, screen) = strained("{rectangle}{far_to(200, 20)}Gx")
  expect app.design.plan.joint_posts
      .filter(post => post.role is :end)
      .map(post => post.point.x)
      .sorted()
    == [198 * metre, 202 * metre]
  expect app.design.plan.paddocks.is_empty() and not screen.contains("warning")
  expect total_on(screen) == "4,696.00"
}

test "a gate that's taken back leaves its own kind, though the wire on both sides has changed" {
  (app, screen) =
    strained("{long_side}{far_to(270, 20)}g2{far_to(100, 20)}a{far_to(400, 20)}a{far_to(270, 20)}x")
  expect app.bought() == [(1, 4, 20, 1, 0), (2, 496, 992, 1, 40)] and total_on(screen) == "467.50"
}

test "a stream under a dividing fence waters only the side that has the centres of its squares" {
  (app, screen) = strained("{divided_at(120)}w{pegged([(120, 100), (120, 200)])}n")
  expect app.design.plan.paddocks.map(paddock => (paddock.top_corner(), paddock.water))
    == [(at(20, 20), :stream), (at(120, 20), :dry)]

  // The other warning is for the gap in the fence over the stream.
  expect screen.contains("1 of 2: Paddock 2 has no water.")
}

test "repeating a peg that snapped from outside its cell can draw a new fence" {
  keys = pegged([(30, 370), (250, 350), (210, 360), (500, 430)])
  (once, before) = strained(keys)
  expect once.design.farm.fences.joints().has(Point { x: 2094, y: 3537 })
  expect total_on(before) == "1,809.50"

  (twice, after) = strained(keys + keys)
  expect twice.design.farm.fences.new_wire().has(joining(at(250, 350), Point { x: 2115, y: 3543 }))
  expect total_on(after) == "2,019.00"
}
