// The strainers and line posts of the fences that are drawn.
import ../farm { Farm }
import ../geometry { metre }
import ../helpers { box, with_strains }
import ../kinds { Kind }
import ../typing { long_side, on_farm, on_strains, pegged, strain_entry, to }

test "a long fence is divided into equal strains, with a strainer at each division" {
  session = on_strains(long_side)
  expect session.strainers() == [1866, 3533] and session.bought() == [(1, 500, 2500, 7, 123)]
  expect session.braced_posts_and_braces() == (4, 6) and session.total() == "1,736.50"
  expect on_strains("{long_side}p\x1b[F").total() == "1,736.50"
}

test "a fence gets a strainer once it's carried on past the longest strain" {
  short = on_strains(" LLLL ")
  expect short.strainers() == [] and short.total() == "717.50"
  session = on_strains(" LLLL l ")
  expect session.strainers() == [1250] and session.bought() == [(1, 210, 1050, 3, 52)]
  expect session.braced_posts_and_braces() == (3, 4) and session.total() == "792.00"
}

test "strainers are worked out afresh round a gate, and x erases the whole piece" {
  keys = "{long_side}{to(270, 20)}g"
  session = on_strains(keys)
  expect session.strainers() == [1440, 3960] and session.bought() == [(1, 496, 2480, 7, 120)]
  expect session.braced_posts_and_braces() == (6, 8) and session.shopping().gates == 1
  expect session.total() == "1,934.00"

  whole = on_strains("{keys}x")
  expect whole.strainers() == [1866, 3533] and whole.total() == "1,736.50"
  expect on_strains("{keys}x{to(100, 20)}x").farm() == with_strains()
}

test "a changes the whole piece, whose strainers then go by its new kind" {
  keys = "{long_side}{to(100, 20)}2a"
  session = on_strains(keys)
  expect session.strainers() == [] and session.bought() == [(2, 500, 1000, 1, 41)]
  expect session.total() == "276.70"

  set = "{keys}ejlll\r250\re"
  divided = on_strains(set)
  expect divided.strainers() == [2700] and divided.bought() == [(2, 500, 1000, 1, 40)]
  expect divided.total() == "325.50" and on_strains("{set}u").total() == "276.70"
}

test "standing fence gets no strainers, even if it's drawn over" {
  session = on_strains("s{long_side}f{long_side}")
  expect session.shopping().reused.fence == 500 * metre
  expect session.strainers() == [] and session.total() == "0.00"
}

test "each piece of a boundary has its own strainers, until the longest strain is unset" {
  session = on_strains("{pegged(box(50, 50, 1250, 850))}2{pegged([(650, 50), (650, 850)])}")
  expect session.areas() == ["48.00 ha", "48.00 ha"] and session.strainers().size == 14
  expect session.shopping().by_kind.map(part => part.line_posts) == [980, 66]
  expect session.braced_posts_and_braces() == (20, 38)
  expect "{session.app.design.total()}" == "13,208.20"
  expect on_farm(session.farm(), strain_entry("")).total() == "12,585.20"
}

test "the map shows strainers as braced posts, and a kind's mark keeps clear of them" {
  // A step is 50 m, and the mark would be on the first strainer.
  expect on_strains("{long_side}--").shows("●─────■¹─────■──────●")
  expect on_strains("{long_side}{to(190, 20)}").screen().count("■") == 1
}

test "a strainer isn't a joint, so the cursor doesn't snap to it, and x erases all round it" {
  on_strainer = "{long_side}{to(190, 20)}"
  expect on_strains(on_strainer).shows("at 190 m east, 20 m south")
  expect on_strains("{on_strainer}x").farm() == with_strains()
}

test "a strain that rock stretches is marked and has a warning, even if the gap is allowed" {
  var farm = Farm.new()
  farm.put_kind(1, Kind { name: "Fence", gap_limit: 100 * metre, strain_metres: 20 })
  keys = "{pegged([(20, 20), (120, 20)])}r{pegged([(60, 20), (80, 20)])}"
  expect on_farm(farm, keys).shows("●──■──■──!───■──■───●")
  warning = "A strain is 30.1 m long at 67.4 m east, 20 m south."
  expect on_farm(farm, "{keys}n").shows("1 of 1: {warning}")
  expect on_farm(farm, "{keys}p").shows(warning)
  expect not on_farm(farm, "{keys}{strain_entry("31")}e").shows("warning")
}

test "a slanting fence across a stream has one line post for each spot" {
  (stream, fence, posts, total) = each(
    ([(120, 140), (150, 120)], [(130, 150), (180, 60)], 23, "432.50"),
    ([(110, 90), (70, 110)], [(110, 80), (70, 120)], 11, "252.50"),
  )

  session = on_strains("w{pegged(stream)}f{pegged(fence)}")
  expect session.shopping().line_posts == posts and session.total() == total
  expect session.plan().long_gaps().size == 2
}
