import ./design { Design }
import ./geometry { Area }
import ./helpers { at, box, draw_path, two_kinds }

fn fence(from: Str, to: Str) -> Text { "\{\"from\":{point(from)},\"to\":{point(to)}}" }

// Turns "1,2" into a point's JSON.
fn point(pair: Str) -> Text { "\{\"east\":{pair.replace(",", `,"south":`)}}" }

fn file_with_fences(all: [Text]) -> Text { "\{\"ground\":[\"..#\"],\"fences\":[{all.join(",")}]}" }

fn reason(text: Str) -> Text {
  _ = decode(text) catch e { return e.reason }
  "it was read"
}

type Spot = Int where 0 <= it <= 12

type Step =
  | fence(Spot, Spot, Spot, Spot, Bool, u8)
  | gateway(u8, Bool, Bool)
  | erase(u8)
  | rock(Spot, Spot)
  | stream(Spot, Spot, Spot, Spot)
  | trough(Spot, Spot)
  | put_kind(KindNumber, Kind)
  | remove_kind(u8)
  | price(Hardware, Price?)

fn take_step(edit farm: Farm, step: Step) {
  (lines, numbers) = (farm.fences.pieces.keys(), farm.kinds.numbers())
  match step {
    :fence(ax, ay, bx, by, is_standing, choice) => {
      farm.draw_fence(
        Line.between(at(7 * ax, 7 * ay), at(7 * bx, 7 * by)) else return,
        is_standing,
        numbers[choice % numbers.size],
      )
    }
    :gateway(choice, is_gate, is_standing) => if not lines.is_empty() {
      line = lines[choice % lines.size]
      farm.add_gateway(line, line.middle(), if is_gate { :gate } else { :opening }, is_standing)
    }
    :erase(choice) => if not lines.is_empty() { farm.erase_fence(lines[choice % lines.size]) }
    :rock(x, y) => farm.fill(Area.around(at(7 * x, 7 * y), at(7 * x + 9, 7 * y + 9)), :rock)
    :stream(ax, ay, bx, by) => farm.add_stream(at(7 * ax, 7 * ay), at(7 * bx, 7 * by))
    :trough(x, y) => farm.add_trough(at(7 * x, 7 * y))
    :put_kind(number, kind) => farm.put_kind(number, kind)
    :remove_kind(choice) => farm.remove_kind(numbers[choice % numbers.size])
    :price(item, price) => farm.set_price(item, price)
  }
}

test "whatever is drawn reads back, with the same report" (steps: List<Step>) {
  var farm = two_kinds()
  for step in steps.first_items(40) {
    before = copy farm
    take_step(edit farm, step) catch _ { expect farm == before }
  }

  expect decode(encode(farm)) == farm
  expect Design.of(decode(encode(farm))).report() == Design.of(farm).report()
}

test "a file can leave out what it doesn't need" {
  expect decode("\{}") == Farm.new()
  farm = decode(file_with_fences([fence("20.5,0", "0,0")]))
  expect farm.terrain.at(at(10, 0)) == :rock
  expect farm.fences.new_wire() == [Line { a: at(0, 0), b: Point { x: 205, y: 0 } }]
}

test "a file that breaks a rule is refused, with the reason" {
  expect reason(file_with_fences([fence("0,0", "10,0")]))
    == "a fence ends on rock at 10 m east, 0 m south"
  expect reason(file_with_fences([fence("1,1", "1,1")])) == "fence 1 has no length"
  expect reason(file_with_fences([fence("0,0", "-1,0")])) == "-1.0 east, 0.0 south is off the map"
  expect reason(file_with_fences([fence("0,0", "0,9"), fence("0,9", each("0,0", "0,5"))]))
    == "fence 2 meets an earlier one, other than end to end"

  expect reason(`{"longest_gap":0}`) == "longest_gap must be from 0.5 to 100"
  expect reason(`{"ground":["x"]}`) == "the ground may only have the characters . # and ~"
  expect reason("\{\"ground\":[\"{".".repeat(2002)}\"]}")
    == "the ground is more than 2001 squares across"
  expect reason(`{"cows":3}`).contains("isn't known to this version")
  expect reason(`{"strands":0}`).contains("strands")
}

// A file with these kinds, and one fence with these fields.
fn file_with_kinds(kinds: [Str], fields: Str = `"kind":"A"`) -> Text {
  piece = fence("0,0", "9,0").replace(`"from"`, "{fields},\"from\"")
  "\{\"stet_version\":2,\"kinds\":[{kinds.join(",")}],\"fences\":[{piece}]}"
}

const kind_a = `{"name":"A"}`

test "a file's kinds are numbered in order, unless it says otherwise" {
  farm = decode(file_with_kinds([`{"name":"B"}`, kind_a, `{"name":"C","number":7}`]))
  expect farm.kinds.numbers() == [1, 2, 7] and farm.kinds.at(2) == Kind { name: "A" }
  expect farm.fences.pieces.values().map(piece => piece.kind) == [2]
}

test "a file whose kinds or prices break a limit is refused" {
  ten = List.filled_by(10, i => "\{\"name\":\"{i}\"}")
  expect reason(file_with_kinds([ten.join(",")])) == "A farm has at most nine kinds of fence."
  expect reason(file_with_kinds([])) == "A farm needs at least one kind of fence."
  expect reason(file_with_kinds([kind_a, kind_a])) == "Another kind has that name."
  expect reason(file_with_kinds([kind_a, `{"name":"B","number":1}`]))
    == "two kinds have the number 1"
  expect reason(file_with_kinds([each(`{"name":""}`, `{"name":"Thirteen char"}`)]))
    == "A name has from 1 to 12 characters."
}

test "a file with a number that's out of range is refused, and the field is named" {
  (field, values) = each(
    ("number", ["0", "10", "1.5"]),
    ("strands", ["0", "51", "1.5"]),
    ("longest_gap", ["0.4", "100.1", "4.25"]),
    ("longest_strain", ["19", "5001", "150.5", "0"]),
    ("roll_length", ["0", "5001", "1.5"]),
    ("price_per_roll", ["-0.01", "100000", "1.234"]),
    ("price_per_line_post", ["-0.01", "100000", "1.234"]),
  )

  for value in values {
    expect reason(file_with_kinds(["\{\"name\":\"A\",\"{field}\":{value}}"])).contains(field)
  }

  for price in ["-0.01", "100000", "1.234"] {
    text = file_with_kinds([kind_a]).replace(`"kinds"`, "\"prices\":\{\"gate\":{price}},\"kinds\"")
    expect reason(text).contains("gate")
  }
}

test "a longest strain is read and saved, at either end of its range" {
  longest = each(20, 5000)
  farm = decode(file_with_kinds(["\{\"name\":\"A\",\"longest_strain\":{longest}}"]))
  expect farm.kinds.at(1) == Kind { name: "A", strain_metres: longest }
  expect decode(encode(farm)) == farm
}

test "just the fences that need a kind have one, which the file defines" {
  undefined = "fence 1 has a kind that the file doesn't define"
  expect reason(file_with_kinds([kind_a], `"kind":"B"`)) == undefined
  expect reason(file_with_fences([fence("0,0", "5,0").replace(`"from"`, `"kind":"B","from"`)]))
    == undefined
  expect reason(file_with_kinds([kind_a], each(`"planned":"wire"`, `"planned":"gate"`)))
    == "fence 1 is new, and has no kind"
  expect reason(file_with_kinds([kind_a], `"kind":"A","standing":"wire"`))
    == "fence 1 is standing, so it can't have a kind"
}

test "an older file has one kind, with the file's own strands and gap" {
  kinds = decode(`{"strands":7,"longest_gap":2.5}`).kinds
  expect kinds.numbers() == [1] and kinds.at(1) == Kind { name: "Fence", strands: 7, gap_limit: 25 }
}

test "every sort of piece in an older file is read, and saved again" {
  (planned, standing) = (each(Form.all), each("null", `"wire"`, `"gate"`, `"opening"`))
  fields = "\"planned\":\"{planned}\",\"standing\":{standing},\"from\""
  farm = decode(file_with_fences([fence("0,0", "4,0").replace(`"from"`, fields)]))
  expect farm.fences.pieces.size == 1 and decode(encode(farm)) == farm
}

// This one is kept as it was saved before there were kinds.
const brook_farm: [u8] = embed "../examples/brook-farm.json"
const eight_paddocks: [u8] = embed "../examples/eight-paddocks.json"

test "the older example has the quantities that it always had" {
  farm = decode(brook_farm)
  list = Design.of(farm).shopping
  expect farm.kinds == Kinds.new() and decode(encode(farm)) == farm
  expect list.by_kind.map(part => (part.wire_metres, part.rolls, part.line_posts))
    == [(1032, 3, 36)]
  expect (list.braced_posts, list.braces, list.bend_posts, list.gates) == (10, 10, 0, 3)
}

test "the newer example reads, and is written back the same" {
  var farm = two_kinds()
  draw_path(edit farm, box(20, 20, 420, 320), kind: 1)
  for east in [120, 220, 320] { draw_path(edit farm, [(east, 20), (east, 320)], kind: 2) }
  draw_path(edit farm, [(20, 170), (420, 170)], kind: 2)
  expect decode(eight_paddocks) == farm
  expect encode(decode(eight_paddocks)).bytes == eight_paddocks
}
