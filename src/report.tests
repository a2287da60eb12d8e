import ./design { Design }
import ./geometry { Area }
import ./helpers { at, box, draw_path, two_kinds, with_strains }
import ./lines { joining }
import ./shopping { Reused }

test "a report has the paddocks, the warnings and the shopping list" {
  var farm = Farm.new()
  draw_path(edit farm, box(0, 0, 120, 60), is_standing: true)
  draw_path(edit farm, [(60, 0), (60, 60)])
  farm.add_gateway(joining(at(60, 0), at(120, 0)), at(90, 0), :opening, true)
  farm.fill(Area.around(at(60, 30), at(60, 35)), :rock)
  farm.add_trough(at(100, 30))
  expect Design.of(farm).report().join("\n") == """
    Paddocks
      1        0.36 ha  enclosed  NO WATER  from 0 m east, 0 m south
      2        0.36 ha  OPEN      trough    from 60 m east, 0 m south

    Warnings
      Paddock 1 has no water.
      Paddock 2 is open: no gate at 90 m east, 0 m south.
      Posts are 10.1 m apart at 60 m east, 32.4 m south.

    New posts
      End                      0
      Corner                   0
      Junction                 2
      Gate                     0
      Bend                     0
      Change                   0
      Strainer                 0
      Line                     9

    To buy for 60 m of new fence
                                             Price             Cost
      Fence (4 strands, posts at most 6 m apart)
        Fence                     60 m
        Wire                     240 m
        Rolls of 500 m               1    no price                ?
        Line posts                   9    no price                ?
      Braced posts                   2    no price                ?
      Braces                         2    no price                ?
      Bend posts                     0
      Gates                          0
      Total                                           at least 0.00
        Unpriced, and left out: Rolls for Fence
        Unpriced, and left out: Line posts for Fence
        Unpriced, and left out: Braced posts
        Unpriced, and left out: Braces

    Standing, and reused
      Fence                356 m
      Joint posts              6
      Gates                    0
    """
}

test "each warning names its own paddock or gap, and says where to look" {
  var farm = Farm.new()
  draw_path(edit farm, box(0, 0, 120, 60) + [(60, 0), (60, 60)])
  farm.add_gateway(joining(at(60, 0), at(60, 60)), at(60, 20), :opening, false)
  farm.add_gateway(joining(at(0, 0), at(0, 60)), at(0, 40), :opening, false)
  for (east, south) in [(20, 0), (40, 0), (90, 60)] {
    farm.fill(Area.around(at(east, south), at(east + 5, south)), :rock)
  }

  found = warnings(Plan.of(farm))
  expect found.map(warning => warning.text).sorted() == [
    "Paddock 1 has no water.",
    "Paddock 1 is open: no gate at 0 m east, 40 m south.",
    "Paddock 1 is open: no gate at 60 m east, 20 m south.",
    "Paddock 2 has no water.",
    "Paddock 2 is open: no gate at 60 m east, 20 m south.",
    "Posts are 10.1 m apart at 22.4 m east, 0 m south.",
    "Posts are 10.1 m apart at 42.4 m east, 0 m south.",
    "Posts are 10.1 m apart at 92.4 m east, 60 m south.",
  ]

  (dry, others) = (
    found.filter(warning => warning.text.ends_with("no water.")),
    found.filter(warning => not warning.text.ends_with("no water.")),
  )

  expect dry.map(warning => warning.place) == [at(0, 0), at(60, 0)]
  expect others.all(warning => warning.text.ends_with("at {warning.place}."))
}

test "each amount to buy is beside its own name" {
  list = Shopping {
    by_kind: [],
    new_fence: 2500,
    wire_metres: 1000,
    braced_posts: 2,
    braces: 3,
    bend_posts: 4,
    line_posts: 5000,
    gates: 6,
    reused: Reused { fence: 70, posts: 8, gates: 9 },
  }

  expect purchases(list).map(((item, amount)) => "{item} {amount}")
    == ["Wire 1,000 m", "Braced posts 2", "Braces 3", "Bend posts 4", "Line posts 5,000", "Gates 6"]
}

test "each kind is listed by itself, and each thing to buy has its price and cost" {
  var farm = two_kinds()
  draw_path(edit farm, [(0, 0), (100, 0), (196, 28)], kind: 1)
  draw_path(edit farm, [(0, 50), (100, 50)], kind: 2)
  farm.add_gateway(joining(at(0, 50), at(100, 50)), at(50, 50), :gate, false)
  expect purchase_lines(farm, Design.of(farm).shopping)[1..].join("\n") == """
    Boundary (5 strands, posts at most 4 m apart)
      Fence                    200 m
      Wire                   1,000 m
      Rolls of 400 m               3       90.00           270.00
      Line posts                  48        7.50           360.00
    Electric (2 strands, posts at most 12 m apart)
      Fence                     96 m
      Wire                     192 m
      Rolls of 1,000 m             1       65.50            65.50
      Line posts                   6        3.20            19.20
    Braced posts                   6       28.00           168.00
    Braces                         6       12.00            72.00
    Bend posts                     1       15.00            15.00
    Gates                          1      140.00           140.00
    Total                                                1,109.70
    """
}

test "strainers are counted under the new posts, and bought as braced posts" {
  var farm = with_strains()
  draw_path(edit farm, [(20, 20), (520, 20)])
  expect Design.of(farm).report().join("\n").contains("""
    New posts
      End                      2
      Corner                   0
      Junction                 0
      Gate                     0
      Bend                     0
      Change                   0
      Strainer                 2
      Line                   123

    To buy for 500 m of new fence
                                             Price             Cost
      Boundary (5 strands, posts at most 4 m apart, strains to 200 m)
        Fence                    500 m
        Wire                   2,500 m
        Rolls of 400 m               7       90.00           630.00
        Line posts                 123        7.50           922.50
      Braced posts                   4       28.00           112.00
      Braces                         6       12.00            72.00
      Bend posts                     0
      Gates                          0
      Total                                                1,736.50
    """)
}
