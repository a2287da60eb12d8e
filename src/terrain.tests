import ./helpers { at }

fn Terrain.picture(self) -> List<Text> {
  @rows.map(row => row.map(ground => if ground is :grass { "." } else { "x" }).join(""))
}

test "a square reaches half its size from its centre" {
  var terrain = Terrain.new()
  terrain.fill(Area.around(at(10, 10), at(10, 10)), :rock)
  for x in 0..200 {
    expect (terrain.at(Point { x, y: 100 }) == :rock) == (75 <= x < 125)
    expect (terrain.at(Point { x: 100, y: x }) == :rock) == (75 <= x < 125)
  }
}

test "grass clears rock" {
  var terrain = Terrain.new()
  terrain.fill(Area.around(at(0, 0), at(10, 5)), :rock)
  terrain.fill(Area.around(at(5, 5), at(50, 50)), :grass)
  expect terrain.picture() == ["xxx", "x.."]
}

test "a slanting stream has no break in it" {
  var terrain = Terrain.new()
  terrain.add_stream(at(15, 10), at(0, 0))
  expect terrain.picture() == ["xx", ".xx", "..xx"]
}

test "a stream reaches both of its ends" (from: Point, to: Point) {
  var terrain = Terrain.new()
  terrain.add_stream(from, to)
  expect terrain.at(from) == :stream and terrain.at(to) == :stream
}

test "a stream shows from afar, even among rock" {
  var terrain = Terrain.new()
  terrain.fill(Area.around(at(0, 0), at(50, 50)), :rock)
  terrain.add_stream(at(45, 45), at(45, 45))
  expect terrain.feature_in(Area.around(at(0, 0), at(100, 100))) == :stream
  expect terrain.feature_in(Area.around(at(0, 0), at(40, 100))) == :rock
  expect terrain.feature_in(Area.around(at(55, 0), at(100, 100))) == :grass
}
