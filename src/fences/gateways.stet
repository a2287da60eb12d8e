// Puts gates and openings in the fences.
part of fences

pub const gateway_width = 4 * metre

// A gateway goes right up to a piece's end, and doesn't leave less wire than this beside it.
const shortest_stub = metre

// Whether there's a piece on just this line, and it's a gateway.
pub fn Fences.is_gateway(self, line: Line) -> Bool {
  @pieces.get(line) is some(piece) and piece.is_gateway()
}

// Where a gateway goes in one of the pieces, which is as near to this point as it fits.
pub fn Fences.gateway_site(self, line: Line, near: Point) -> Line {
  if @pieces[line].is_or_replaces_gateway() { line } else { gateway_in(line, near) }
}

// Puts a gate or an opening in one of the pieces. If the piece is a gateway already, it just
// changes its form.
pub fn Fences.add_gateway(edit self, line: Line, near: Point, form: Form, is_standing: Bool) {
  claim if succeeds {
    has_gateway_put_in(old @pieces, @pieces, line, form, is_standing)
  }

  chosen = @pieces[line]
  gateway = @gateway_site(line, near)
  _ = @cut_at([gateway.a, gateway.b])

  // The cuts can bring another fence to the same place, and that one may be standing, or of
  // another kind.
  there = @pieces.get(gateway) else fail GatewayInTheWay {}
  @pieces[gateway] =
    Piece.of(form, if is_standing { form } else { there.standing }, chosen.kind else there.kind)
}

fn gateway_in(line: Line, near: Point) -> Line {
  claim is_stretch_of(line, result)

  room = line.length() - gateway_width
  if room < shortest_stub { return line }
  centred = line.distance_along(near) - gateway_width / 2
  start = if centred < shortest_stub {
    0
  } else if centred > room - shortest_stub {
    room
  } else {
    centred
  }

  joining(line.point_at(start), line.point_at(start + gateway_width))
}
