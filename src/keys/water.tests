// Placing troughs, and which paddocks they and the streams water.
import ../geometry { Point }
import ../helpers { at }
import ../typing { Session, divided_at, on_farm, on_new_farm, on_strains, pasture, pegged, to }

fn Session.dry_paddocks(self) -> Int { @plan().paddocks.count(paddock => paddock.water is :dry) }

test "t places a trough, and takes it away again" {
  expect on_new_farm("t").shows("· T · ")
  expect not on_new_farm("tt").shows("· T · ")
}

test "a trough goes on a fence that crosses a corner of the cell, and comes off again" {
  once = on_new_farm("{pasture}{to(130, 70)}t")
  expect once.farm().troughs.keys() == [Point { x: 1321, y: 648 }]
  expect once.plan().paddocks[0].water == :trough
  twice = on_new_farm("{pasture}{to(130, 70)}tt")
  expect twice.farm().troughs.is_empty() and twice.plan().paddocks[0].water == :dry
}

test "a second t takes the trough away, even with another tool" {
  expect on_new_farm("{pasture}{to(130, 70)}trt").farm().troughs.is_empty()
}

test "a trough snaps 10 m to a dividing fence, and waters both sides" {
  session = on_strains("{divided_at(230)}{to(240, 160)}-t")
  expect session.farm().troughs.keys() == [at(230, 160)] and session.dry_paddocks() == 0
}

test "from far off, a trough stays inside its paddock, and the next one still has a warning" {
  keys = "{divided_at(220)}{to(200, 150)}--t"
  session = on_strains("{keys}n")
  expect session.farm().troughs.keys() == [at(200, 150)] and session.dry_paddocks() == 1
  expect session.shows("1 of 1: Paddock 2 has no water.")
  expect on_strains("{keys}t").farm().troughs.is_empty()
}

test "a trough doesn't snap with the rock tool" {
  session = on_strains("{divided_at(230)}{to(240, 160)}-rt")
  expect session.farm().troughs.keys() == [at(240, 160)]
  expect session.plan().paddocks.map(paddock => (paddock.top_corner(), paddock.water))
    == [(at(20, 20), :dry), (at(230, 20), :trough)]
}

test "a saved trough stays on the fence that it was snapped to, and t takes it away" {
  var farm = copy on_strains(divided_at(220)).farm()
  farm.add_trough(at(220, 150))
  session = on_farm(farm, "")
  expect session.reopened("").farm() == farm and session.dry_paddocks() == 0
  expect session.reopened("+kkk--t").farm().troughs.is_empty()
}

test "a stream under a dividing fence waters only the side that has the centres of its squares" {
  session = on_strains("{divided_at(120)}w{pegged([(120, 100), (120, 200)])}n")
  expect session.plan().paddocks.map(paddock => (paddock.top_corner(), paddock.water))
    == [(at(20, 20), :stream), (at(120, 20), :dry)]

  // The other warning is for the gap in the fence over the stream.
  expect session.shows("1 of 2: Paddock 2 has no water.")
}
