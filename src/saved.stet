// A farm as JSON, in a form that people can read and write. Lengths are in metres.
import json { Json }
import system
import ./farm { Farm }
import ./fences { Fences, Form, Piece, needs_kind }
import ./geometry { Coordinate, Point }
import ./kinds { Kind, KindNumber, Kinds, Refusal, RollMetres, StrainMetres, Strands, first_name }
import ./lines { Line }
import ./prices { Hardware, Price, Prices }
import ./spacing { GapLimit }
import ./terrain { Ground, Terrain, max_squares }

type Metres = Decimal(1)

data SavedPoint { east: Metres, south: Metres }

// `kind` is the name of one of the farm's kinds.
data SavedFence {
  from: SavedPoint,
  to: SavedPoint,
  planned: Form = :wire,
  standing: Form? = none,
  kind: Text? = none,
}

// If a kind has no number, that's its place in the list.
data SavedKind {
  number: KindNumber? = none,
  name: Text,
  strands: Strands = 4,
  longest_gap: Metres = 6.0,
  longest_strain: StrainMetres? = none,
  roll_length: RollMetres = 500,
  price_per_roll: Price? = none,
  price_per_line_post: Price? = none,
}

// `ground` has a character for each square, and a string for each row of them.
data SavedFarm {
  kinds: List<SavedKind>,
  prices: Prices = Prices {},
  ground: List<Text> = [],
  troughs: List<SavedPoint> = [],
  fences: List<SavedFence> = [],
}

SavedFarm is Json {
  is_saved = true
  version = 2

  fn upgrade(take old: SavedFarmV1) -> SavedFarm {
    SavedFarm {
      kinds: [SavedKind { name: first_name, strands: old.strands, longest_gap: old.longest_gap }],
      ground: old.ground,
      troughs: old.troughs,
      fences: old.fences.map(fence => {
        lacks_kind = fence.kind is none and needs_kind(fence.planned, fence.standing)
        if lacks_kind { SavedFence { ..fence, kind: first_name } } else { fence }
      }),
    }
  }
}

// A farm from before there were kinds of fence.
data SavedFarmV1 {
  longest_gap: Metres = 6.0,
  strands: Strands = 4,
  ground: List<Text> = [],
  troughs: List<SavedPoint> = [],
  fences: List<SavedFence> = [],
}

SavedFarmV1 is Json

table symbol(ground: Ground) -> Char {
  :grass  => '.'
  :rock   => '#'
  :stream => '~'
}

// Why a file doesn't hold a farm.
pub data Invalid { reason: Text }

pub Invalid is Shown {
  fn text(self) -> LogLine { "{system.unquoted_line(@reason)}" }
}

pub fn encode(farm: Farm) -> Text {
  saved = SavedFarm {
    kinds: farm.kinds.numbers().map(number => encode_kind(number, farm.kinds.at(number))),
    prices: farm.prices,
    ground: farm.terrain.rows.map(encode_row),
    troughs: farm.troughs.map(encode_point),
    fences: farm.fences.pieces.map((line, piece) => SavedFence {
      from: encode_point(line.a),
      to: encode_point(line.b),
      planned: piece.planned,
      standing: piece.standing,
      kind: piece.kind.map(number => copy farm.kinds.at(number).name),
    }),
  }

  "{json.pretty(json.encode(saved))}\n"
}

fn encode_kind(number: KindNumber, kind: Kind) -> SavedKind {
  SavedKind {
    number,
    name: kind.name,
    strands: kind.strands,
    longest_gap: Metres.units(kind.gap_limit),
    longest_strain: kind.strain_metres,
    roll_length: kind.roll_metres,
    price_per_roll: kind.roll_price,
    price_per_line_post: kind.post_price,
  }
}

fn encode_row(row: List<Ground>) -> Text {
  var text = ""
  for ground in row { text.push_char(symbol(ground)) }
  text
}

fn encode_point(point: Point) -> SavedPoint {
  SavedPoint { east: Metres.units(point.x), south: Metres.units(point.y) }
}

// The file may have been edited by hand, so it's held to the same rules as a farm that's drawn.
pub fn decode(bytes: [u8]) -> Farm {
  saved = json.decode_saved<SavedFarm>(bytes) catch e { fail Invalid { reason: "{e}" } }
  kinds = decode_kinds(saved.kinds) catch Refusal(refusal) {
    fail Invalid { reason: refusal.reason }
  }

  (terrain, fences) = (decode_ground(saved.ground), decode_fences(saved.fences, kinds))
  var farm = Farm.of(terrain, fences, kinds) catch refusal {
    fail Invalid { reason: "a fence ends on {refusal.ground} at {refusal.point}" }
  }

  for item in Hardware.all { farm.set_price(item, saved.prices.at(item)) }
  for trough in saved.troughs { farm.add_trough(decode_point(trough)) }
  farm
}

fn decode_kinds(saved: [SavedKind]) -> Kinds {
  first = saved.first() else fail Refusal.no_kind_left
  var kinds = Kinds.of(first.number else 1, decode_kind(first))
  for index in 1..saved.size {
    place = KindNumber.of(index + 1) else fail Refusal.too_many_kinds
    number = saved[index].number else place
    if kinds.has(number) {
      fail Invalid { reason: "two kinds have the number {number}" }
    }

    kinds.put(number, decode_kind(saved[index]))
  }

  kinds
}

fn decode_kind(saved: SavedKind) -> Kind {
  gap_limit = GapLimit.of(saved.longest_gap.units)
    else fail Invalid { reason: "longest_gap must be from 0.5 to 100" }

  Kind {
    name: saved.name,
    strands: saved.strands,
    gap_limit,
    strain_metres: saved.longest_strain,
    roll_metres: saved.roll_length,
    roll_price: saved.price_per_roll,
    post_price: saved.price_per_line_post,
  }
}

fn decode_ground(rows: [Text]) -> Terrain {
  if rows.size > max_squares or rows.any(row => row.char_count() > max_squares) {
    fail Invalid { reason: "the ground is more than {max_squares} squares across" }
  }

  Terrain.of(rows.map(row => row.char_list().map(char => {
    Ground.all.first_where(ground => symbol(ground) == char)
      else fail Invalid { reason: "the ground may only have the characters . # and ~" }
  })))
}

fn decode_fences(saved: [SavedFence], kinds: Kinds) -> Fences {
  var fences = Fences.new()
  for index, fence in saved {
    line = Line.between(decode_point(fence.from), decode_point(fence.to))
      else fail Invalid { reason: "fence {index + 1} has no length" }

    if not fences.insert(line, decode_piece(index, fence, kinds)) {
      fail Invalid { reason: "fence {index + 1} meets an earlier one, other than end to end" }
    }
  }

  fences
}

fn decode_piece(index: Size, fence: SavedFence, kinds: Kinds) -> Piece {
  kind = fence.kind.map(name => {
    kinds.numbers().first_where(number => kinds.at(number).name == name)
      else fail Invalid { reason: "fence {index + 1} has a kind that the file doesn't define" }
  })

  match (needs_kind(fence.planned, fence.standing), kind) {
    (true, none) => fail Invalid { reason: "fence {index + 1} is new, and has no kind" }
    (false, some(_)) => fail Invalid {
      reason: "fence {index + 1} is standing, so it can't have a kind",
    }
    else => Piece { planned: fence.planned, standing: fence.standing, kind }
  }
}

fn decode_point(point: SavedPoint) -> Point {
  (some(x), some(y)) = (Coordinate.of(point.east.units), Coordinate.of(point.south.units))
    else fail Invalid { reason: "{point.east} east, {point.south} south is off the map" }

  Point { x, y }
}
