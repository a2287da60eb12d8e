// What each region is like as a paddock: whether it holds stock, and whether they can drink there.
import ./farm { Farm }
import ./fences { Fences }
import ./geometry { Point, metre }
import ./lines { Line, joining }
import ./regions { Regions, Ring, has_side, next_index }
import ./terrain { square_size }

// Stock on both sides of a fence can drink from a trough that's this close to it.
const trough_reach = metre / 2

pub table Water | title: Str {
  trough        | "trough"
  stream        | "stream"
  dry           | "NO WATER"
}

pub data Paddock {
  rings: List<Ring>,
  square_metres: Size,
  is_enclosed: Bool,
  // The middle of each opening in its fences.
  openings: List<Point>,
  water: Water,
}

// The most northerly corner, by which the farmer can find the paddock on the map.
pub fn Paddock.top_corner(self) -> Point { @rings[0][0] }

// Wire or a gate runs all the way from one point to the other.
spec fn is_barred(fences: Fences, from: Point, to: Point) -> Bool {
  any line, piece in fences.pieces {
    ((line.a == from and line.b == to) or (line.a == to and line.b == from))
      and piece.planned is :wire | :gate
  }
}

pub spec fn is_barred_all_round(fences: Fences, rings: [Ring]) -> Bool {
  every ring in rings {
    every i in 0..ring.size { is_barred(fences, ring[i], ring[(i + 1) % ring.size]) }
  }
}

pub spec fn is_on_rings(rings: [Ring], line: Line) -> Bool {
  any ring in rings {
    has_side(ring, line.a, line.b) or has_side(ring, line.b, line.a)
  }
}

// The paddocks are in the same order as the regions.
pub fn find(farm: Farm, regions: Regions) -> List<Paddock> {
  claim result.size == regions.all.size
  claim every index, paddock in result { paddock.rings == regions.all[index].rings }
  claim every paddock in result {
    paddock.is_enclosed == is_barred_all_round(farm.fences, paddock.rings)
  }

  // An opening on either side of any of its rings leaves a paddock open, and is listed.
  claim every paddock in result {
    every line, piece in farm.fences.pieces {
      if piece.planned is :opening and is_on_rings(paddock.rings, line) {
        not paddock.is_enclosed and paddock.openings.has(line.middle())
      }
    }
  }

  // Only an opening does that.
  claim every paddock in result { paddock.is_enclosed == paddock.openings.is_empty() }

  water = water_in(farm, regions)
  var paddocks = List<Paddock>()
  for index, region in regions.all {
    paddocks.push(Paddock {
      rings: region.rings,
      square_metres: region.square_metres(),
      is_enclosed: region.rings.all(ring => holds_stock(farm.fences, ring)),
      openings: openings_in(farm.fences, region.rings),
      water: water[index],
    })
  }

  paddocks
}

fn holds_stock(fences: Fences, ring: Ring) -> Bool {
  for index, corner in ring {
    line = Line.between(corner, ring[(index + 1) % ring.size]) else return false
    piece = fences.pieces.get(line) else return false
    if piece.planned is :opening { return false }
  }

  true
}

fn openings_in(fences: Fences, rings: [Ring]) -> List<Point> {
  claim result.is_empty() == is_barred_all_round(fences, rings)
  claim every line, piece in fences.pieces {
    if piece.planned is :opening and is_on_rings(rings, line) { result.has(line.middle()) }
  }

  var openings = List<Point>()
  for done, ring in rings {
    invariant every line, piece in fences.pieces {
      if piece.planned is :opening and is_on_rings(rings[..done], line) {
        openings.has(line.middle())
      }
    }

    spec earlier = openings
    for index, corner in ring {
      invariant every place in earlier { openings.has(place) }
      invariant openings.is_empty()
        == (earlier.is_empty()
          and every i in 0..index { is_barred(fences, ring[i], ring[(i + 1) % ring.size]) })
      invariant every i in 0..index {
        if Line.between(ring[i], ring[next_index(ring, i)]) is some(side)
            and fences.pieces.get(side) is some(piece)
            and piece.planned is :opening {
          openings.has(side.middle())
        }
      }

      line = joining(corner, ring[(index + 1) % ring.size])
      if fences.pieces[line].planned is :opening { openings.push_unique(line.middle()) }
    }
  }

  openings
}

fn water_in(farm: Farm, regions: Regions) -> List<Water> {
  var water = List.filled(regions.all.size, Water.dry)
  for row, squares in farm.terrain.rows {
    if not squares.has(:stream) { continue }
    y = row * square_size
    transect = regions.transect(y)
    for column, ground in squares {
      if ground is not :stream { continue }
      if transect.region_at(Point { x: column * square_size, y }) is some(index) {
        water[index] = :stream
      }
    }
  }

  for trough in farm.troughs {
    if regions.region_at(trough) is some(index) { water[index] = :trough }
    for index in regions.beside(trough, trough_reach) { water[index] = :trough }
  }

  water
}
