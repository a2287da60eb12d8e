// Everything that the farmer has drawn. A change that's refused leaves the farm as it was.
import ./fences { Fences, Form, has_gateway_put_in, has_kind_changed, is_drawn_over, is_erased }
import ./geometry { Area, Point }
import ./kinds { Kind, KindNumber, Kinds }
import ./lines { Line }
import ./prices { Hardware, Price, Prices }
import ./terrain { Ground, Terrain }

// The terrain is frozen so that copies of a farm can share it.
pub type Farm {
  pub readonly terrain: Frozen<Terrain> = Frozen.of(Terrain.new()),
  pub readonly fences: Fences = Fences.new(),
  pub readonly troughs: Set<Point> = Set(),
  pub readonly kinds: Kinds = Kinds.new(),
  pub readonly prices: Prices = Prices {},
}
  // There's a post at each end of a piece of fence, so both are on grass.
  claim every line, _ in @fences.pieces {
    @terrain.at(line.a) is :grass and @terrain.at(line.b) is :grass
  }
  // A kind that's in use is one of the farm's.
  claim every _, piece in @fences.pieces {
    if piece.kind is some(number) { @kinds.has(number) }
  }
  // A change that's refused leaves the farm as it was.
  claim every method { succeeds or identical(self, old self) }

spec fn is_same_but_for_fences(before: Farm, after: Farm) -> Bool {
  identical(after.terrain, before.terrain)
    and identical(after.troughs, before.troughs)
    and after.prices == before.prices
    and identical(after.kinds, before.kinds)
}

spec fn is_same_but_for_terrain(before: Farm, after: Farm) -> Bool {
  identical(after.fences, before.fences)
    and identical(after.troughs, before.troughs)
    and after.prices == before.prices
    and identical(after.kinds, before.kinds)
}

spec fn is_same_but_for_kinds(before: Farm, after: Farm) -> Bool {
  identical(after.terrain, before.terrain)
    and identical(after.fences, before.fences)
    and identical(after.troughs, before.troughs)
    and after.prices == before.prices
}

// A post would have to stand on rock or in a stream.
pub data NoFooting { point: Point, ground: Ground }

pub NoFooting is Shown {
  fn text(self) -> Text {
    place = if @ground is :stream { "in a stream" } else { "on rock" }
    "That would put a post {place}, at {@point}."
  }
}

// The place may be hard to find, since a gate that was cut from the kind is enough.
pub data KindInUse { name: Text, point: Point }

pub KindInUse is Shown {
  fn text(self) -> Text { "{@name} is in use, at {@point}." }
}

// A piece whose kind isn't one of these.
fn stray_piece(kinds: Kinds, fences: Fences) -> Line? {
  claim (result is none) == every _, piece in fences.pieces {
    if piece.kind is some(number) { kinds.has(number) }
  }

  for line, piece in fences.pieces {
    if piece.kind is some(number) and not kinds.has(number) { return line }
  }

  none
}

fn check_footings(terrain: Terrain, fences: Fences) {
  claim succeeds == every line, _ in fences.pieces {
    terrain.at(line.a) is :grass and terrain.at(line.b) is :grass
  }

  for line, _ in fences.pieces {
    check_footing(terrain, line.a)
    check_footing(terrain, line.b)
  }
}

fn check_footing(terrain: Terrain, point: Point) {
  ground = terrain.at(point)
  if ground is not :grass { fail NoFooting { point, ground } }
}

pub fn Farm.new() -> Farm { Farm {} }

pub fn Farm.of(take terrain: Terrain, take fences: Fences, take kinds: Kinds) -> Farm {
  require stray_piece(kinds, fences) is none

  check_footings(terrain, fences)
  Farm { terrain: Frozen.of(terrain), fences, kinds }
}

// The smallest area that holds the fences and troughs, or none if there aren't any.
pub fn Farm.bounds(self) -> Area? {
  points = @fences.joints().keys() + @troughs.keys()
  first = try points.first()
  var area = Area.around(first, first)
  for point in points { area = area.joined(Area.around(point, point)) }
  area
}

// The kind of a piece of new wire.
pub fn Farm.kind_of(self, line: Line) -> read Kind {
  claim @fences.pieces.get(line) is some(piece)
    and piece.kind is some(number)
    and @kinds.by_number.get(number) == result

  @kinds.at(@fences.pieces[line].kind else panic("new wire has a kind"))
}

fn Farm.set_terrain(edit self, take terrain: Terrain) {
  check_footings(terrain, @fences)
  @terrain = Frozen.of(terrain)
}

fn Farm.set_fences(edit self, take fences: Fences) {
  if stray_piece(@kinds, fences) is not none { panic("fence is drawn in one of the farm's kinds") }
  check_footings(@terrain.value, fences)
  @fences = fences
}

pub fn Farm.fill(edit self, area: Area, ground: Ground) {
  claim is_same_but_for_terrain(old self, self)

  var terrain = @terrain.value
  terrain.fill(area, ground)
  @set_terrain(terrain)
}

pub fn Farm.add_stream(edit self, from: Point, to: Point) {
  claim is_same_but_for_terrain(old self, self)

  var terrain = @terrain.value
  terrain.add_stream(from, to)
  @set_terrain(terrain)
}

pub fn Farm.draw_fence(edit self, line: Line, is_standing: Bool, kind: KindNumber) {
  claim if succeeds { is_drawn_over(old @fences.pieces, @fences.pieces) }
  claim is_same_but_for_fences(old self, self)

  var fences = @fences
  fences.draw(line, is_standing, kind)
  @set_fences(fences)
}

pub fn Farm.add_gateway(edit self, line: Line, near: Point, form: Form, is_standing: Bool) {
  claim if succeeds {
    has_gateway_put_in(old @fences.pieces, @fences.pieces, line, form, is_standing)
  }

  claim is_same_but_for_fences(old self, self)

  var fences = @fences
  fences.add_gateway(line, near, form, is_standing)
  @set_fences(fences)
}

pub fn Farm.erase_fence(edit self, line: Line) {
  claim if succeeds { is_erased(old @fences.pieces, @fences.pieces, line) }
  claim is_same_but_for_fences(old self, self)

  var fences = @fences
  fences.erase(line)
  @set_fences(fences)
}

pub fn Farm.change_kind(edit self, line: Line, kind: KindNumber) {
  claim if succeeds {
    has_kind_changed(old @fences.pieces, @fences.pieces, line, kind)
  }

  claim is_same_but_for_fences(old self, self)

  var fences = @fences
  fences.change_kind(line, kind)
  @set_fences(fences)
}

pub fn Farm.add_kind(edit self, name: Str) {
  claim is_same_but_for_kinds(old self, self)

  @kinds.add(name)
}

pub fn Farm.put_kind(edit self, number: KindNumber, take kind: Kind) {
  claim is_same_but_for_kinds(old self, self)
  claim every other: KindNumber {
    other == number or @kinds.by_number.get(other) == (old @kinds).by_number.get(other)
  }

  @kinds.put(number, kind)
}

pub fn Farm.remove_kind(edit self, number: KindNumber) {
  claim is_same_but_for_kinds(old self, self)

  var kinds = @kinds
  kinds.remove(number)
  if stray_piece(kinds, @fences) is some(line) {
    fail KindInUse { name: @kinds.at(number).name, point: line.middle() }
  }

  @kinds = kinds
}

pub fn Farm.set_price(edit self, item: Hardware, price: Price?) { @prices.set(item, price) }

pub fn Farm.add_trough(edit self, point: Point) { @troughs.add(point) }

pub fn Farm.remove_troughs(edit self, points: [Point]) {
  @troughs.retain(trough => not points.has(trough))
}
