// Cuts wire where other fences meet it, so that pieces still meet only at their ends.
part of fences

// Lays one leg of a new line, and cuts it and the pieces that it meets where they meet.
fn Fences.lay_across(edit self, leg: Line, piece: Piece) {
  proved require piece.planned is :wire

  claim if succeeds {
    is_recut(old @pieces, @pieces) and survives(@pieces, leg, piece)
  }

  _ = @cut_at([leg.a, leg.b], yielding: piece.kind)
  spec cut_once = @pieces
  crossings = @pieces.filter_map((other, _) => leg.crossing(other))
  stops = @cut_at([leg.a, leg.b] + crossings, yielding: piece.kind)
  spec cut_twice = @pieces
  @lay(leg, piece, stops, yielding: none)
  proof recutting_twice(old @pieces, cut_once, cut_twice)
  proof adding_loses_nothing(cut_twice, @pieces)
}

// Cuts each piece that runs over one of these points. Returns them, and all the other joints.
//
// A cut can round a piece onto a leg of the line that's being drawn. So that the piece keeps its
// kind, wire of the `yielding` kind gives way to it.
fn Fences.cut_at(edit self, points: [Point], yielding: KindNumber? = none) -> List<Point> {
  claim if succeeds { is_recut(old @pieces, @pieces) }

  var stops = Set.of(@joints().keys())
  stops.extend(points)
  all_stops = stops.keys()

  cut = @pieces.filter((line, _) => points.any(point => line.runs_over(point)))
  if cut.any((_, piece) => piece.is_or_replaces_gateway()) { fail GatewayInTheWay {} }
  prove every line, piece in cut { @pieces.get(line) == piece and piece.planned is :wire }
  for line, _ in cut {
    invariant every other: Line {
      @pieces.get(other)
        == if cut.has(other) and not _rest.has(other) { none } else { (old @pieces).get(other) }
    }

    _ = @pieces.swap_remove(line)
  }

  spec uncut = @pieces
  for line, piece in cut {
    invariant only_adds(uncut, @pieces)
    invariant every other, was in cut { _rest.has(other) or survives(@pieces, other, was) }

    spec earlier = @pieces
    @lay(line, piece, all_stops, yielding)
    proof adding_loses_nothing(earlier, @pieces)
  }

  prove all_survive(old @pieces, @pieces)
  prove has_same_gateways(old @pieces, @pieces)
  all_stops
}

// Rounding a crossing to a decimetre moves both lines a little, which could make them cross others.
// Leading each line through every stop that it runs over, and then doing the same to its legs,
// prevents that. This is Halperin and Packer's iterated snap rounding.
fn Fences.lay(edit self, line: Line, piece: Piece, stops: [Point], yielding: KindNumber?) {
  proved require piece.planned is :wire

  claim only_adds(old @pieces, @pieces) and survives(@pieces, line, piece)

  passed = stops.filter(stop => line.runs_over(stop))
  if not passed.is_empty() {
    path = path_through(line, passed)
    for next in 1..path.size {
      invariant only_adds(old @pieces, @pieces)
      invariant every i in 1..next { leg_survives(@pieces, path[i - 1], path[i], piece) }

      spec earlier = @pieces
      @lay(joining(path[next - 1], path[next]), piece, stops, yielding)
      proof adding_loses_nothing(earlier, @pieces)
    }

    proof legs_make_the_line(@pieces, line, piece, path)
  } else if @pieces.get(line) is some(there) {
    gives_way = not there.is_or_replaces_gateway() and there.kind is some(kind) and kind == yielding
    @pieces[line] = if gives_way { piece } else { there.drawn_over(piece) }
  } else if not @insert(line, piece) {
    panic("snap rounding left two fences that cross")
  }
}

// The line's ends, with these points between them in order of their distance along it.
fn path_through(line: Line, points: [Point]) -> List<Point> {
  claim result.size == points.size + 2 and result[0] == line.a and result[result.size - 1] == line.b
  claim every i in 1..result.size - 1 { points.has(result[i]) }

  [line.a] + points.sorted_by(point => line.direction().dot(vector(line.a, point))) + [line.b]
}
