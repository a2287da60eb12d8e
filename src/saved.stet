// A farm as JSON, in a form that people can read and write. Lengths are in metres.
import json { Json }
import system
import ./farm { Farm }
import ./fences { Fences, Form, Piece }
import ./geometry { Coordinate, Point }
import ./kinds { Kind, Kinds, Strands, first_kind, first_name }
import ./lines { Line }
import ./spacing { GapLimit }
import ./terrain { Ground, Terrain, max_squares }

type Metres = Decimal(1)

data SavedPoint { east: Metres, south: Metres }
data SavedFence { from: SavedPoint, to: SavedPoint, planned: Form = :wire, standing: Form? = none }

// `ground` has a character for each square, and a string for each row of them.
data SavedFarm {
  longest_gap: Metres = 6.0,
  strands: Strands = 4,
  ground: List<Text> = [],
  troughs: List<SavedPoint> = [],
  fences: List<SavedFence> = [],
}

SavedFarm is Json { is_saved = true }

table symbol(ground: Ground) -> Char {
  :grass  => '.'
  :rock   => '#'
  :stream => '~'
}

// Why a file doesn't hold a farm.
pub data Invalid { reason: Text }

pub Invalid is Shown {
  fn text(self) -> LogLine { "{system.unquoted_line(@reason)}" }
}

pub fn encode(farm: Farm) -> Text {
  saved = SavedFarm {
    longest_gap: Metres.units(farm.kinds.at(first_kind).gap_limit),
    strands: farm.kinds.at(first_kind).strands,
    ground: farm.terrain.rows.map(encode_row),
    troughs: farm.troughs.map(encode_point),
    fences: farm.fences.pieces.map((line, piece) => SavedFence {
      from: encode_point(line.a),
      to: encode_point(line.b),
      planned: piece.planned,
      standing: piece.standing,
    }),
  }

  "{json.pretty(json.encode(saved))}\n"
}

fn encode_row(row: List<Ground>) -> Text {
  var text = ""
  for ground in row { text.push_char(symbol(ground)) }
  text
}

fn encode_point(point: Point) -> SavedPoint {
  SavedPoint { east: Metres.units(point.x), south: Metres.units(point.y) }
}

// The file may have been edited by hand, so it's held to the same rules as a farm that's drawn.
pub fn decode(bytes: [u8]) -> Farm {
  saved = json.decode_saved<SavedFarm>(bytes) catch e { fail Invalid { reason: "{e}" } }
  gap_limit = GapLimit.of(saved.longest_gap.units)
    else fail Invalid { reason: "longest_gap must be from 0.5 to 100" }

  (terrain, fences) = (decode_ground(saved.ground), decode_fences(saved.fences))
  kinds = Kinds.of(first_kind, Kind {
    name: first_name,
    gap_limit,
    strands: saved.strands,
  }) catch e {
    fail Invalid { reason: "{e}" }
  }

  var farm = Farm.of(terrain, fences, kinds) catch refusal {
    fail Invalid { reason: "a fence ends on {refusal.ground} at {refusal.point}" }
  }

  for trough in saved.troughs { farm.add_trough(decode_point(trough)) }
  farm
}

fn decode_ground(rows: [Text]) -> Terrain {
  if rows.size > max_squares or rows.any(row => row.char_count() > max_squares) {
    fail Invalid { reason: "the ground is more than {max_squares} squares across" }
  }

  Terrain.of(rows.map(row => row.char_list().map(char => {
    Ground.all.first_where(ground => symbol(ground) == char)
      else fail Invalid { reason: "the ground may only have the characters . # and ~" }
  })))
}

fn decode_fences(saved: [SavedFence]) -> Fences {
  var fences = Fences.new()
  for index, fence in saved {
    line = Line.between(decode_point(fence.from), decode_point(fence.to))
      else fail Invalid { reason: "fence {index + 1} has no length" }

    if not fences.insert(line, Piece.of(fence.planned, fence.standing, first_kind)) {
      fail Invalid { reason: "fence {index + 1} meets an earlier one, other than end to end" }
    }
  }

  fences
}

fn decode_point(point: SavedPoint) -> Point {
  (some(x), some(y)) = (Coordinate.of(point.east.units), Coordinate.of(point.south.units))
    else fail Invalid { reason: "{point.east} east, {point.south} south is off the map" }

  Point { x, y }
}
