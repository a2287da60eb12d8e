// Everything that the farmer has drawn. A change that's refused leaves the farm as it was.
import ./fences { Fences, Form, has_gateway_put_in, is_drawn_over, is_erased }
import ./geometry { Area, Point, metre }
import ./lines { Line }
import ./spacing { GapLimit }
import ./terrain { Ground, Terrain }

pub type Strands = Int where 1 <= it <= 50

// How new fence is built.
pub data Rules { gap_limit: GapLimit = 6 * metre, strands: Strands = 4 }

// The terrain is frozen so that copies of a farm can share it.
pub type Farm {
  pub readonly terrain: Frozen<Terrain> = Frozen.of(Terrain.new()),
  pub readonly fences: Fences = Fences.new(),
  pub readonly troughs: Set<Point> = Set(),
  pub rules: Rules = Rules {},
}
  // There's a post at each end of a piece of fence, so both are on grass.
  claim every line, _ in @fences.pieces {
    @terrain.at(line.a) is :grass and @terrain.at(line.b) is :grass
  }
  // A change that's refused leaves the farm as it was.
  claim every method {
    succeeds or identical((@terrain, @fences, @troughs), (old @terrain, old @fences, old @troughs))
  }

spec fn is_same_but_for_fences(before: Farm, after: Farm) -> Bool {
  identical(after.terrain, before.terrain)
    and identical(after.troughs, before.troughs)
    and after.rules == before.rules
}

spec fn is_same_but_for_terrain(before: Farm, after: Farm) -> Bool {
  identical(after.fences, before.fences)
    and identical(after.troughs, before.troughs)
    and after.rules == before.rules
}

// A post would have to stand on rock or in a stream.
pub data NoFooting { point: Point, ground: Ground }

pub NoFooting is Shown {
  fn text(self) -> Text {
    place = if @ground is :stream { "in a stream" } else { "on rock" }
    "That would put a post {place}, at {@point}."
  }
}

fn check_footings(terrain: Terrain, fences: Fences) {
  claim succeeds == every line, _ in fences.pieces {
    terrain.at(line.a) is :grass and terrain.at(line.b) is :grass
  }

  for line, _ in fences.pieces {
    check_footing(terrain, line.a)
    check_footing(terrain, line.b)
  }
}

fn check_footing(terrain: Terrain, point: Point) {
  ground = terrain.at(point)
  if ground is not :grass { fail NoFooting { point, ground } }
}

pub fn Farm.new() -> Farm { Farm {} }

pub fn Farm.of(take terrain: Terrain, take fences: Fences) -> Farm {
  check_footings(terrain, fences)
  Farm { terrain: Frozen.of(terrain), fences }
}

// The smallest area that holds the fences and troughs, or none if there aren't any.
pub fn Farm.bounds(self) -> Area? {
  points = @fences.joints().keys() + @troughs.keys()
  first = try points.first()
  var area = Area.around(first, first)
  for point in points { area = area.joined(Area.around(point, point)) }
  area
}

fn Farm.set_terrain(edit self, take terrain: Terrain) {
  check_footings(terrain, @fences)
  @terrain = Frozen.of(terrain)
}

fn Farm.set_fences(edit self, take fences: Fences) {
  check_footings(@terrain.value, fences)
  @fences = fences
}

pub fn Farm.fill(edit self, area: Area, ground: Ground) {
  claim is_same_but_for_terrain(old self, self)

  var terrain = @terrain.value
  terrain.fill(area, ground)
  @set_terrain(terrain)
}

pub fn Farm.add_stream(edit self, from: Point, to: Point) {
  claim is_same_but_for_terrain(old self, self)

  var terrain = @terrain.value
  terrain.add_stream(from, to)
  @set_terrain(terrain)
}

pub fn Farm.draw_fence(edit self, line: Line, is_standing: Bool) {
  claim if succeeds { is_drawn_over(old @fences.pieces, @fences.pieces) }
  claim is_same_but_for_fences(old self, self)

  var fences = @fences
  fences.draw(line, is_standing)
  @set_fences(fences)
}

pub fn Farm.add_gateway(edit self, line: Line, near: Point, form: Form, is_standing: Bool) {
  claim if succeeds {
    has_gateway_put_in(old @fences.pieces, @fences.pieces, line, form, is_standing)
  }

  claim is_same_but_for_fences(old self, self)

  var fences = @fences
  fences.add_gateway(line, near, form, is_standing)
  @set_fences(fences)
}

pub fn Farm.erase_fence(edit self, line: Line) {
  claim if succeeds { is_erased(old @fences.pieces, @fences.pieces, line) }
  claim is_same_but_for_fences(old self, self)

  var fences = @fences
  fences.erase(line)
  @set_fences(fences)
}

pub fn Farm.add_trough(edit self, point: Point) { @troughs.add(point) }

pub fn Farm.remove_troughs(edit self, points: [Point]) {
  @troughs.retain(trough => not points.has(trough))
}
