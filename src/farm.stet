// Everything that the farmer has drawn.
import ./geometry { Area, Point }
import ./terrain { Ground, Terrain }

// The terrain is frozen so that copies of a farm can share it.
pub type Farm {
  pub readonly terrain: Frozen<Terrain> = Frozen.of(Terrain.new()),
  pub readonly troughs: Set<Point> = Set(),
}

pub fn Farm.new() -> Farm { Farm {} }

pub fn Farm.fill(edit self, area: Area, ground: Ground) {
  @terrain.edit_value(terrain => terrain.fill(area, ground))
}

pub fn Farm.add_stream(edit self, from: Point, to: Point) {
  @terrain.edit_value(terrain => terrain.add_stream(from, to))
}

pub fn Farm.add_trough(edit self, point: Point) { @troughs.add(point) }

pub fn Farm.remove_troughs(edit self, area: Area) {
  @troughs.retain(trough => not area.holds(trough))
}
