import random
import ./lines { joining }
import ./helpers { at, box, fenced }

fn areas(paths: [List<(Int, Int)>]) -> List<Int> {
  Regions.of(fenced(paths).fences).all.map(region => region.square_metres())
}

test "fences that don't close make no region" {
  expect areas([]) == []
  expect areas([[(0, 0), (100, 0), (100, 100), (0, 100), (0, 1)]]) == []
}

test "regions are measured, and come in reading order" {
  expect areas([box(0, 0, 100, 50)]) == [5000]
  expect areas([[(0, 0), (30, 40), (70, 10), (0, 0)]]) == [1250]
  expect areas([box(0, 0, 100, 50), [(30, 0), (30, 50)], [(0, 10), (100, 10)]])
    == [300, 700, 1200, 2800]
  expect areas([box(0, 0, 10_000, 10_000)]) == [100_000_000]
}

test "a fence that stops short divides nothing" {
  expect areas([box(0, 0, 100, 50), [(30, 0), (30, 49)], [(60, 10), (70, 40)]]) == [5000]
}

test "a pen is taken out of the region around it, whether or not a fence joins them" {
  pens = [box(0, 0, 100, 100), box(10, 10, 50, 50), box(20, 20, 30, 30), box(60, 20, 70, 40)]
  expect areas(pens) == [8200, 1500, 100, 200]
  expect areas(pens + [[(0, 0), (10, 10)]]) == [8200, 1500, 100, 200]
}

test "a point is found in its region, even if it's level with a corner" {
  diamond: List<(Int, Int)> = [(50, 10), (90, 50), (50, 90), (10, 50), (50, 10)]
  regions = Regions.of(fenced([box(0, 0, 100, 100), diamond]).fences)
  expect [5, 50, 95, 105].map(east => regions.region_at(at(east, 50))) == [0, 1, 0, none]
  expect [45, 55].map(east => regions.region_at(at(east, 10))) == [0, 0]
  expect [45, 55].map(east => regions.region_at(at(east, 90))) == [0, 0]
  expect regions.beside(at(70, 30), 1).sorted() == [0, 1]
}

test "among slanting fences, only a fence changes the region that you're in" (seed: u64) {
  var rng = random.new(seed), fences = Fences.new()
  for _ in 0..10 {
    ends = List.filled_by(2, _ => at(rng.below(20), rng.below(20)))
    fences.draw(Line.between(ends[0], ends[1]) else continue, false, 1)
  }

  regions = Regions.of(fences)
  for _ in 0..50 {
    from = Point { x: rng.below(200), y: rng.below(200) }
    walk = joining(from, Point { x: from.x + 1 + rng.below(30), y: from.y + rng.below(30) })
    if fences.pieces.any(
      (line, _) => line.clashes(walk) or line.ends_at(walk.a) or line.ends_at(walk.b)
    ) {
      continue
    }

    expect regions.region_at(walk.a) == regions.region_at(walk.b)
  }

  // Euler's formula. Each group of joined fences has one ring that isn't a region's outline.
  groups = regions.owners.size - regions.all.size
  expect regions.all.size == fences.pieces.size - fences.joints().size + groups
}
