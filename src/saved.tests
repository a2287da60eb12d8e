import ./geometry { Area }
import ./helpers { at }
import ./plan { Plan }
import ./report
import ./shopping { Shopping }

fn fence(from: Str, to: Str) -> Text { "\{\"from\":{point(from)},\"to\":{point(to)}}" }

// Turns "1,2" into a point's JSON.
fn point(pair: Str) -> Text { "\{\"east\":{pair.replace(",", `,"south":`)}}" }

fn with_fences(all: [Text]) -> Text { "\{\"ground\":[\"..#\"],\"fences\":[{all.join(",")}]}" }

fn reason(text: Str) -> Text {
  _ = decode(text) catch e { return e.reason }
  "it was read"
}

type Spot = Int where 0 <= it <= 12

type Step =
  | fence(Spot, Spot, Spot, Spot, Bool)
  | gateway(u8, Bool, Bool)
  | erase(u8)
  | rock(Spot, Spot)
  | stream(Spot, Spot, Spot, Spot)
  | trough(Spot, Spot)

fn take_step(edit farm: Farm, step: Step) {
  lines = farm.fences.pieces.keys()
  match step {
    :fence(ax, ay, bx, by, is_standing) => {
      farm.draw_fence(Line.between(at(7 * ax, 7 * ay), at(7 * bx, 7 * by)) else return, is_standing)
    }
    :gateway(choice, is_gate, is_standing) => if not lines.is_empty() {
      line = lines[choice % lines.size]
      farm.add_gateway(line, line.middle(), if is_gate { :gate } else { :opening }, is_standing)
    }
    :erase(choice) => if not lines.is_empty() { farm.erase_fence(lines[choice % lines.size]) }
    :rock(x, y) => farm.fill(Area.around(at(7 * x, 7 * y), at(7 * x + 9, 7 * y + 9)), :rock)
    :stream(ax, ay, bx, by) => farm.add_stream(at(7 * ax, 7 * ay), at(7 * bx, 7 * by))
    :trough(x, y) => farm.add_trough(at(7 * x, 7 * y))
  }
}

fn report_of(farm: Farm) -> List<Text> {
  plan = Plan.of(farm)
  report.full(farm, plan, Shopping.of(farm, plan))
}

test "whatever is drawn reads back, with the same report" (
  steps: List<Step>,
  gap_limit: GapLimit,
  strands: Strands,
) {
  var farm = Farm.new()
  farm.put_kind(1, Kind { name: first_name, gap_limit, strands })
  for step in steps.first_items(40) {
    before = copy farm
    take_step(edit farm, step) catch _ { expect farm == before }
  }

  expect decode(encode(farm)) == farm
  expect report_of(decode(encode(farm))) == report_of(farm)
}

test "a file can leave out what it doesn't need" {
  expect decode("\{}") == Farm.new()
  farm = decode(with_fences([fence("20.5,0", "0,0")]))
  expect farm.terrain.at(at(10, 0)) == :rock
  expect farm.fences.new_wire() == [Line { a: at(0, 0), b: Point { x: 205, y: 0 } }]
}

test "a file that breaks a rule is refused, with the reason" {
  expect reason(with_fences([fence("0,0", "10,0")]))
    == "a fence ends on rock at 10 m east, 0 m south"
  expect reason(with_fences([fence("1,1", "1,1")])) == "fence 1 has no length"
  expect reason(with_fences([fence("0,0", "-1,0")])) == "-1.0 east, 0.0 south is off the map"
  expect reason(with_fences([fence("0,0", "0,9"), fence("0,9", each("0,0", "0,5"))]))
    == "fence 2 meets an earlier one, other than end to end"

  expect reason(`{"longest_gap":0}`) == "longest_gap must be from 0.5 to 100"
  expect reason(`{"ground":["x"]}`) == "the ground may only have the characters . # and ~"
  expect reason("\{\"ground\":[\"{".".repeat(2002)}\"]}")
    == "the ground is more than 2001 squares across"
  expect reason(`{"cows":3}`).contains("isn't known to this version")
  expect reason(`{"strands":0}`).contains("strands")
}

const brook_farm: [u8] = embed "../examples/brook-farm.json"

test "the example farm reads, and is written back the same" {
  expect encode(decode(brook_farm)).bytes == brook_farm
}
