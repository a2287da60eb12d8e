// Drawing in several kinds of fence, and how the map shows them.
import ../helpers { nine_kinds, two_kinds }
import ../kinds { kind_numbers }
import ../posts { PostRole }
import ../typing { Session, eight_paddocks, on_farm, on_new_farm, on_two_kinds, pegged, to }

const overlapping = "1{pegged([(20, 20), (120, 20)])}2{pegged([(70, 20), (220, 20)])}"

fn Session.new_posts(self, role: PostRole) -> Int {
  @plan().joint_posts.count(post => post.role == role and not post.is_standing)
}

test "a boundary and its divisions are each bought as their own kind" {
  session = on_two_kinds(eight_paddocks)
  expect session.areas() == List.filled(8, "1.50 ha") and session.screen().count("1.50 ha") == 8
  expect session.bought() == [(1, 1400, 7000, 18, 340), (2, 1300, 2600, 3, 104)]
  expect session.braced_posts_and_braces() == (15, 19)
  expect session.total() == "5,347.30" and session.shows("9,600 m")
  expect on_two_kinds("{eight_paddocks}p\x1b[F").total() == "5,347.30"
}

test "one kind carries on from another at a change post" {
  session = on_two_kinds(overlapping)
  expect session.bought() == [(1, 100, 500, 2, 24), (2, 100, 200, 1, 8)]
  expect (session.new_posts(:end), session.new_posts(:change)) == (2, 1)
  expect session.braced_posts_and_braces() == (3, 4) and session.total() == "583.10"
  expect on_two_kinds("{overlapping}p").shows("Change                   1")
}

test "a line can go on in another kind from its last peg" {
  expect on_two_kinds(" LL 2LL ").farm() == on_two_kinds(overlapping).farm()
}

test "standing fence has no kind, and balances any" {
  keys = "s{pegged([(20, 20), (120, 20)])}f2{pegged([(20, 20), (220, 20)])}"
  session = on_two_kinds(keys)
  expect session.bought() == [(2, 100, 200, 1, 8)] and session.braced_posts_and_braces() == (1, 1)
  expect session.new_posts(:change) == 0 and session.total() == "131.10"

  refused = on_two_kinds("{keys}{to(70, 20)}a")
  expect refused.shows("Put the cursor on new wire")
    and refused.app.revision == session.app.revision
}

test "a changes a piece to the kind in hand, and pieces that become alike are one run" {
  keys = "{overlapping}1{to(170, 20)}a"
  session = on_two_kinds(keys)
  expect session.plan().runs.size == 1 and session.bought() == [(1, 200, 1000, 3, 49)]
  expect session.braced_posts_and_braces() == (2, 2) and session.total() == "717.50"
  expect on_two_kinds("{keys}u").farm() == on_two_kinds(overlapping).farm()
}

test "a is refused on grass, and in a gate or an opening" {
  keys = each("", " LL HgJ", " LL Hg", " LL Ho")
  session = on_two_kinds("{keys}2a")
  expect session.shows("Put the cursor on new wire")
  expect session.farm() == on_two_kinds(keys).farm()
}

test "the strands and the longest gap can be changed, within their ranges" {
  expect on_new_farm(" L  >]").shows("5 strands, gaps to 6.5 m")
  expect on_new_farm(" L  >").shows("250 m") and on_new_farm(" L  >u").shows("200 m")
  expect on_new_farm(" L  [[").shows("Line posts               9")
  expect on_new_farm("<<<<").shows("A fence has from 1 to 50 strands.")
  expect on_new_farm("[".repeat(12)).shows("The longest gap can be from 0.5 m to 100 m.")
}

test "the gap and the strands change for the kind in hand alone" {
  stream = pegged([(70, 0), (70, 60)])
  keys = "w{stream}f1{pegged([(20, 20), (120, 20)])}2{pegged([(20, 40), (120, 40)])}1"
  expect on_two_kinds("{keys}n").shows("1 of 1: Posts are 5.1 m apart at 69.9 m east, 20 m south.")
  session = on_two_kinds("{keys}]]]>n")
  expect session.shows("There are no warnings.") and session.shows("6 strands, gaps to 5.5 m")
  expect session.farm().kinds.at(2) == two_kinds().kinds.at(2)
}

test "an unpriced gate makes the total a least, until it's taken back" {
  var farm = two_kinds()
  farm.set_price(:gate, none)
  keys = "2{pegged([(20, 20), (120, 20)])}{to(70, 20)}g"
  gated = on_farm(farm, keys)
  expect gated.bought() == [(2, 96, 192, 1, 6)] and gated.braced_posts_and_braces() == (4, 4)
  expect gated.shopping().gates == 1 and gated.total() == "at least 244.70"
  printed = on_farm(farm, "{keys}p\x1b[F")
  expect printed.total() == "at least 244.70" and printed.screen().count("Unpriced") == 1
  expect printed.shows("Unpriced, and left out: Gates")

  whole = on_farm(farm, "{keys}1x")
  expect whole.plan().runs.size == 1 and whole.bought() == [(2, 100, 200, 1, 8)]
  expect whole.total() == "171.10"
}

test "the screen names the kind in hand, and the kind under the cursor" {
  expect on_two_kinds("").shows("In hand: 1 Boundary")
  expect on_two_kinds("2").shows("In hand: 2 Electric")
  refused = on_two_kinds("23").screen()
  expect refused.contains("There's no kind 3.") and refused.contains("In hand: 2 Electric")
  expect on_two_kinds("{overlapping}{to(70, 20)}").shows("Cursor on Boundary")
  expect on_two_kinds("{overlapping}1{to(170, 20)}").shows("Cursor on Electric")
  expect not on_two_kinds(each("{overlapping}j", "s LL H")).shows("Cursor on")
}

test "if there are several kinds, each piece of new wire is marked with its number" {
  expect on_two_kinds(overlapping).shows("●──────¹────────────■──────²────────────●")
  expect on_two_kinds("2 jjjj  ").shows("· ² · ")
  expect on_two_kinds("2 LLjjj  ").screen().count("²") == 1
  expect on_two_kinds("s lll  ").shows("●═════●")

  // From close up most of it is out of sight, so the mark is on what can be seen.
  expect on_two_kinds("{overlapping}+++").screen().count("²") == 1
}

test "with nine kinds, each has its own colour and mark, and the map page shows all that it did" {
  keys =
    kind_numbers.map(number => "{number}{pegged([(20, 20 * number), (120, 20 * number)])}").join("")
  sides = pegged([(20, 20), (20, 180)]) + pegged([(120, 20), (120, 180)])
  session = on_farm(nine_kinds(), "{keys}{sides}hhh")
  marks = "¹²³⁴⁵⁶⁷⁸⁹".char_list().map(mark => "─{mark}─")
  expect marks.all(mark => session.shows(mark))
  marked = session.frame.runs()
    .flat_map(row => row.filter(run => marks.any(mark => run.text.contains(mark))))
  expect Set.of(marked.map(run => "{run.style.color}")).size == 9
  expect session.shows("In hand: 9 Long name 99") and session.shows("Cursor on Long name 99")
  expect session.screen().count("0.20 ha") == 8
    and session.shows("8 warnings")
    and not session.shows("…")
  expect session.total().starts_with("at least ")
}
