// Drawing ground and fences, snapping to a fence, tracing one and erasing one.
import ../geometry { Point, metre }
import ../helpers { at }
import ../lines { joining }
import ../typing { escape, on_new_farm, on_strains, pasture, pegged, to }

const far_side = pegged([(510, 470), (100, 520)])

// The middle peg joins the far side outside its cell, where the second leg is then the nearer.
const wedge = pegged([(380, 330), (220, 500), (260, 340)])

test "a stream goes on from peg to peg, until Esc" {
  expect on_new_farm("w ll ll {escape}ll ").shows("· ~~~~~~~~~~· ")
}

test "rock is drawn as a patch, and grass clears it" {
  expect on_new_farm("r lllj ").screen().count("· ▲▲▲▲▲▲▲▲· ") == 2
  expect on_new_farm("r lllj ").shows("on rock")
  expect on_new_farm("r lllj c hh ").screen().count("· ▲▲· ") == 1
}

test "rock that's marked from close up goes under the cursor, and can be cleared there" {
  expect on_new_farm("++hkr  ").shows("18 m east, 18 m south, on rock")
  expect on_new_farm("+++r llll ").shows("24 m east, 20 m south, on rock")
  expect on_new_farm("w  ++hkc  ").shows("18 m east, 18 m south, on grass")
}

test "a fence that would end on rock is refused, and the peg stays" {
  expect on_new_farm("r  fL H ").shows("That would put a post on rock, at 20 m east, 20 m south.")
  expect on_new_farm("r  fL H l  ").shows("▲▲●───────●")
}

test "the cursor snaps to a slanting fence" {
  expect on_new_farm(" Lj  hh").shows("at 50.8 m east, 26.2 m south")
}

test "the cursor snaps to a fence that crosses a corner of its cell" {
  expect on_new_farm(pasture).areas() == ["2.80 ha"]
  expect on_new_farm("{pasture}{to(130, 70)}").shows("at 132.1 m east, 64.8 m south")
}

test "the cursor snaps to a fence that's outside its cell, but has a dot under it" {
  expect on_new_farm("s {to(220, 60)} f{to(90, 40)}").shows("at 91.2 m east, 34.2 m south")
}

test "the cursor stays where it is beside a slanting fence" {
  expect on_new_farm("{pasture}{to(130, 80)}").shows("at 130 m east, 80 m south")
  expect on_new_farm("{pasture}{to(130, 70)}+++").shows("at 130 m east, 70 m south")
}

test "a fence that's run up to a slanting side divides the pasture" {
  session = on_new_farm("{pasture}{to(130, 200)} {to(130, 70)} ")
  expect session.areas() == ["1.75 ha", "1.05 ha"]
  expect session.plan().joint_posts.filter(post => not post.is_standing).map(post => post.role)
    == [:junction, :junction]
  list = session.shopping()
  expect (list.wire_metres, list.braces, list.line_posts) == (542, 2, 22)
}

test "a second peg ends a line whose first is outside the cell" {
  drawn = "{pasture}{to(130, 200)} {to(130, 70)} "
  expect not on_new_farm(drawn).shows("from the peg")
  expect on_new_farm("{drawn} jjj").screen() == on_new_farm("{drawn}{escape}jjj").screen()
}

test "a peg still goes to a joint beside a fence, so that a gap can be closed" {
  branch = "{to(100, 20)}+++jjj {"J".repeat(15)}jj {escape}---"
  keys = "s{pegged([(20, 20), (220, 20)])}{branch}f{pegged([(100, 20), (110, 20)])}"
  session = on_strains(keys)
  expect session.farm().fences.new_wire() == [joining(at(100, 23), at(110, 20))]
  expect session.total() == "157.00"
}

test "tracing over part of a slanting side costs nothing" {
  session = on_new_farm("{pasture}{to(30, 30)} {to(180, 90)} ")
  expect session.shopping() == on_new_farm(pasture).shopping()
  expect session.shopping().wire_metres == 0 and session.areas() == ["2.80 ha"]
}

test "tracing standing fence by the pegs that drew it costs nothing" {
  keys = "s{far_side}{wedge}f"
  session = on_strains(keys + pegged(each([(380, 330), (220, 500)], [(220, 500), (380, 330)])))
  expect session.farm() == on_strains(keys).farm()
  expect session.plan().paddocks.is_empty() and session.total() == "0.00"
}

test "tracing new fence by the pegs that drew it doesn't buy it again" {
  once = on_strains(far_side + wedge)
  twice = on_strains(far_side + wedge + wedge)
  expect twice.farm() == once.farm()
  expect once.total() == "2,821.00" and twice.total() == "2,821.00"
}

test "repeating a peg that snapped from outside its cell can draw a new fence" {
  keys = pegged([(30, 370), (250, 350), (210, 360), (500, 430)])
  once = on_strains(keys)
  expect once.farm().fences.joints().has(Point { x: 2094, y: 3537 })
  expect once.total() == "1,809.50"

  twice = on_strains(keys + keys)
  expect twice.farm().fences.new_wire().has(joining(at(250, 350), Point { x: 2115, y: 3543 }))
  expect twice.total() == "2,019.00"
}

test "a fence can be erased, and that can be undone and redone" {
  drawn = "●─────●"
  expect not on_new_farm(" lll  hx").shows(drawn)
  expect on_new_farm(" lll  hxu").shows(drawn)
  expect not on_new_farm(" lll  hxuU").shows(drawn)
  expect on_new_farm("x").shows("There's no fence here.")
  expect on_new_farm("tutU").shows("There's nothing to redo.")
}

test "x erases a fence that crosses a corner of the cell" {
  session = on_new_farm("{pasture}{to(130, 70)}x")
  expect session.plan().paddocks.is_empty() and session.shopping().reused.fence == 480 * metre
}
