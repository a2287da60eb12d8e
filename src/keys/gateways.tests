// Putting in gates and openings, and taking them back.
import ../geometry { metre }
import ../helpers { at, box }
import ../lines { joining }
import ../typing { divided_at, long_side, on_new_farm, on_strains, pasture, pegged, rectangle, to }

test "a gate or an opening goes in the fence under the cursor" {
  expect on_new_farm(" llll  hhg").shows("●───G───●")
  expect on_new_farm(" llll  hhgo").shows("●───O───●")
  expect on_new_farm(" llll  hhgx").shows("●───────●")
  expect on_new_farm("g").shows("Put the cursor on a fence first.")
}

test "a gate goes in a fence that crosses a corner of the cell" {
  session = on_new_farm("{pasture}{to(130, 70)}g")
  list = session.shopping()
  expect (list.gates, list.braced_posts, list.braces, list.wire_metres) == (1, 2, 2, 0)
  expect session.areas() == ["2.80 ha"]
}

test "g at a corner changes the gate or the opening that's just been put there" {
  session = on_strains(rectangle + each("++gg", "++og"))
  expect session.shopping().gates == 1 and session.areas() == ["12.00 ha"]
  expect session.total() == "4,784.00"
}

test "once the cursor has moved to a gate's post, g can put a second gate beside it" {
  expect on_strains("{rectangle}L++ghg").shopping().gates == 2
}

test "x takes back a gate that went in outside the cell, and leaves the wire beside it" {
  // This is the pasture's slanting side at ten times the size, so both gate posts are outside too.
  on_fence = "---s LLLLJjjj fHHHHKKLLlJ"
  expect on_new_farm("{on_fence}g").shopping().gates == 1
  expect on_new_farm("{on_fence}gx").farm() == on_new_farm(on_fence).farm()
}

test "x takes back a gate at a corner, and leaves both sides" {
  session = on_strains("{rectangle}++gx")
  expect session.farm() == on_strains(rectangle).farm()
  expect session.areas() == ["12.00 ha"] and session.total() == "4,616.00"
}

test "x takes back a gate at a corner that's on the edge of the cell" {
  keys = pegged(box(20, 20, 410, 320))
  session = each(on_strains("{keys}{to(410, 20)}-gx"), on_strains(keys).reopened("LLKKjgx"))

  expect session.farm() == on_strains(keys).farm() and session.total() == "4,586.00"
}

test "x takes back a gate at a corner after the farm is reopened" {
  keys = pegged(box(20, 20, 410, 320))
  gated = on_strains(keys).reopened("LLKKjg")
  expect gated.shopping().gates == 1
  expect gated.reopened("LLKKjx").farm() == on_strains(keys).farm()
}

test "x takes back a corner's gate after a has changed the side beside it" {
  changed = on_strains("{rectangle}++g2a")
  west = joining(at(20, 20), at(20, 320))
  expect changed.farm().fences.is_gateway(joining(at(20, 20), at(24, 20)))
  expect changed.farm().fences.is_of_kind(west, 2) and changed.total() == "3,959.30"

  session = on_strains("{rectangle}++g2ax")
  expect session.shopping().gates == 0 and session.areas() == ["12.00 ha"]
  expect session.farm().fences.is_of_kind(west, 2) and session.total() == "3,791.30"
}

test "x takes back a gate at a junction, and leaves the dividing fence" {
  session = on_strains("{divided_at(220)}+++gx")
  expect session.areas() == ["6.00 ha", "6.00 ha"] and session.total() == "5,559.00"
}

test "x away from a corner's gate still erases the side" {
  session = on_strains("{rectangle}++g--{to(20, 100)}x")
  expect session.shopping().gates == 1 and session.total() == "3,805.00"
}

test "x on a gate that's already there leaves a hole, with no paddock and no warning" {
  session = on_strains("{rectangle}{to(200, 20)}Gx")
  expect session.plan().joint_posts
      .filter(post => post.role is :end)
      .map(post => post.point.x)
      .sorted()
    == [198 * metre, 202 * metre]
  expect session.plan().paddocks.is_empty() and not session.shows("warning")
  expect session.total() == "4,696.00"
}

test "a gate or an opening that's taken back leaves a slight bend where it was pegged" {
  pegs = each([(20, 30), (410, 20), (610, 20)], [(20, 20), (220, 20), (610, 30)])
  pegged_out = on_strains(pegged(pegs))
  keys = pegged(pegs) + to(pegs[1].0, pegs[1].1) + each("g", "o")

  // The farm opens at 50 m a step.
  session = each(on_strains("{keys}x"), on_strains(keys).reopened("++{to(pegs[1].0, pegs[1].1)}x"))

  expect session.farm() == pegged_out.farm()
  expect session.strainers().size == 1 and session.total() == "1,954.50"
}

test "a gate that's taken back leaves its own kind, though the wire on both sides has changed" {
  session = on_strains("{long_side}{to(270, 20)}g2{to(100, 20)}a{to(400, 20)}a{to(270, 20)}x")
  expect session.bought() == [(1, 4, 20, 1, 0), (2, 496, 992, 1, 40)]
    and session.total() == "467.50"
}
