import ./design { Design }
import ./helpers { at, box, draw_path, electric, fenced, two_kinds }
import ./lines { joining }

fn total_of(farm: Farm) -> Total { Design.of(farm).total() }

// It has something of everything to buy, in two kinds.
fn with_everything() -> Farm {
  var farm = two_kinds()
  draw_path(edit farm, [(0, 0), (100, 0), (196, 28)], kind: 1)
  draw_path(edit farm, [(0, 50), (100, 50)], kind: 2)
  farm.add_gateway(joining(at(0, 50), at(100, 50)), at(50, 50), :gate, false)
  farm
}

test "the total is the exact cost of everything" {
  // That's 3 * 90 + 48 * 7.50, then 65.50 + 6 * 3.20, and 6 * 28 + 6 * 12 + 15 + 140.
  expect "{total_of(with_everything())}" == "1,109.70"
}

test "an unset price of a kind's is named, and makes the total say so" {
  var farm = with_everything()
  (kind, title, rest) = each(
    (Kind { ..electric, roll_price: none }, "Rolls for Electric", "1,044.20"),
    (Kind { ..electric, post_price: none }, "Line posts for Electric", "1,090.50"),
  )

  farm.put_kind(2, kind)
  expect "{total_of(farm)}" == "at least {rest}"
  expect total_of(farm).unpriced.map(charge => charge.title) == [title]
}

test "so is an unset price of the farm's" {
  var farm = with_everything()
  (item, title, rest) = each(
    (Hardware.braced_post, "Braced posts", "941.70"),
    (Hardware.brace, "Braces", "1,037.70"),
    (Hardware.bend_post, "Bend posts", "1,094.70"),
    (Hardware.gate, "Gates", "969.70"),
  )

  farm.set_price(item, none)
  expect "{total_of(farm)}" == "at least {rest}"
  expect total_of(farm).unpriced.map(charge => charge.title) == [title]
}

test "what isn't to be bought needs no price, and 0.00 is a price" {
  expect "{total_of(Farm.new())}" == "0.00"

  // This is too short for a line post.
  var farm = fenced([[(0, 0), (5, 0)]])
  expect "{total_of(farm)}" == "at least 0.00"
  farm.put_kind(1, Kind { name: "Fence", roll_price: 0.00 })
  for item in [Hardware.braced_post, :brace] { farm.set_price(item, 0.00) }
  expect "{total_of(farm)}" == "0.00"
}

test "the dearest fence round the whole map is added up exactly" {
  var farm = fenced([box(0, 0, 10_000, 10_000)])
  farm.put_kind(1, Kind {
    name: "Gold",
    strands: 50,
    gap_limit: 5,
    roll_metres: 1,
    roll_price: 99_999.99,
    post_price: 99_999.99,
  })

  for item in [Hardware.braced_post, :brace] { farm.set_price(item, 99_999.99) }

  // There are 2,000,000 rolls, 80,000 posts and 8 braces.
  expect "{total_of(farm)}" == "208,000,779,199.92"
}
