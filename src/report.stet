// Puts a plan into words.
import ./bill { Charge, Total }
import ./farm { Farm }
import ./geometry { Point, metre, metres }
import ./kinds { Kind }
import ./paddocks { Paddock }
import ./plan { Gap, Plan }
import ./posts { PostRole }
import ./prices { Hardware, money }
import ./shopping { ForKind, Shopping }

const hectare = 10_000

// A small pen is in square metres, since it would round to almost nothing in hectares.
pub fn area(square_metres: Size) -> Text {
  if square_metres < hectare / 10 { return "{square_metres} m²" }
  hundredths = (square_metres + 50) / 100
  "{(hundredths / 100).with_commas()}.{(hundredths % 100).zero_pad(2)} ha"
}

expect [999, 1000, 12_349, 12_350].map(area) == ["999 m²", "0.10 ha", "1.23 ha", "1.24 ha"]

pub fn enclosure(paddock: Paddock) -> Str {
  claim (result == "enclosed") == paddock.is_enclosed

  if paddock.is_enclosed { "enclosed" } else { "OPEN" }
}

// Each thing to buy, and how much of it, with all the kinds of fence together.
pub fn purchases(list: Shopping) -> List<(Text, Text)> {
  [
    ("Wire", "{list.wire_metres.with_commas()} m"),
    ("Braced posts", list.braced_posts.with_commas()),
    ("Braces", list.braces.with_commas()),
    ("Bend posts", list.bend_posts.with_commas()),
    ("Line posts", list.line_posts.with_commas()),
    ("Gates", list.gates.with_commas()),
  ]
}

// Something that the farmer should look at, and where it is.
pub data Warning { place: Point, text: Text }

fn opening_warning(index: Size, place: Point) -> Warning {
  Warning { place, text: "Paddock {index + 1} is open: no gate at {place}." }
}

fn dry_warning(index: Size, paddock: Paddock) -> Warning {
  Warning { place: paddock.top_corner(), text: "Paddock {index + 1} has no water." }
}

fn gap_warning(gap: Gap) -> Warning {
  place = gap.middle()
  Warning { place, text: "Posts are {metres(gap.length)} apart at {place}." }
}

fn strain_warning(strain: Gap) -> Warning {
  place = strain.middle()
  Warning { place, text: "A strain is {metres(strain.length)} long at {place}." }
}

spec fn warnings_due(paddock: Paddock) -> Int {
  paddock.openings.size + if paddock.water is :dry { 1 } else { 0 }
}

pub fn warnings(plan: Plan) -> List<Warning> {
  // Every opening, dry paddock, long gap and long strain has its warning, and there are no others.
  claim every index, paddock in plan.paddocks {
    every place in paddock.openings { result.has(opening_warning(index, place)) }
  }

  claim every index, paddock in plan.paddocks {
    if paddock.water is :dry { result.has(dry_warning(index, paddock)) }
  }

  claim every run in plan.runs {
    every gap in run.long_gaps { result.has(gap_warning(gap)) }
  }

  claim every run in plan.runs {
    every strain in run.long_strains { result.has(strain_warning(strain)) }
  }

  claim result.size
    == plan.paddocks.sum(warnings_due)
      + plan.runs.sum(run => run.long_gaps.size)
      + plan.runs.sum(run => run.long_strains.size)

  var found = List<Warning>()
  for index, paddock in plan.paddocks {
    for place in paddock.openings { found.push(opening_warning(index, place)) }
    if paddock.water is :dry { found.push(dry_warning(index, paddock)) }
  }

  found + plan.long_gaps().map(gap_warning) + plan.long_strains().map(strain_warning)
}

// The whole report, as lines that fit a screen or a page.
pub fn full(farm: Farm, plan: Plan, list: Shopping) -> List<Text> {
  claim every warning in warnings(plan) { result.has(indented(warning.text)) }

  // It gives the total, and names each thing that the total leaves out.
  spec total = Total.of(farm, list)
  claim result.has(indented(total_line(total)))
  claim every charge in total.unpriced { result.has(indented(unpriced_line(charge))) }

  sections = [
    section("Paddocks", paddock_lines(plan)),
    section("Warnings", warnings(plan).map(warning => warning.text)),
    section("New posts", post_lines(plan, list)),
    section("To buy for {metres(list.new_fence)} of new fence", purchase_lines(farm, list)),
    section("Standing, and reused", amounts([
      ("Fence", metres(list.reused.fence)),
      ("Joint posts", list.reused.posts.with_commas()),
      ("Gates", list.reused.gates.with_commas()),
    ])),
  ]

  spaced_apart(sections)
}

fn spaced_apart(sections: [List<Text>]) -> List<Text> {
  claim every lines in sections {
    every line in lines { result.has(line) }
  }

  var all = List<Text>()
  for index, lines in sections {
    if index > 0 { all.push("") }
    all.extend(lines)
  }

  all
}

fn indented(line: Str) -> Text { "  {line}" }

fn section(title: Str, lines: [Text]) -> List<Text> {
  claim every line in lines { result.has(indented(line)) }

  var all: List<Text> = [title]
  for line in lines { all.push(indented(line)) }
  if lines.is_empty() { all.push(indented("None")) }
  all
}

fn amounts(items: [(Text, Text)]) -> List<Text> {
  items.map(((item, amount)) => "{item.pad_end(14)}{amount.pad_start(12)}")
}

fn paddock_lines(plan: Plan) -> List<Text> {
  List.filled_by(plan.paddocks.size, index => {
    paddock = plan.paddocks[index]
    columns = [
      "{index + 1}".pad_end(4),
      area(paddock.square_metres).pad_start(10),
      enclosure(paddock).pad_end(8),
      paddock.water.title.pad_end(8),
      "from {paddock.top_corner()}",
    ]

    columns.join("  ")
  })
}

// The posts to put in. Those that are standing are left out.
fn post_lines(plan: Plan, list: Shopping) -> List<Text> {
  at_joints = PostRole.all.map(role => {
    count = plan.joint_posts.count(post => post.role == role and not post.is_standing)
    ("{role.title}", count.with_commas())
  })

  in_runs: List<(Text, Text)> = [
    ("Strainer", plan.strainer_count().with_commas()),
    ("Line", list.line_posts.with_commas()),
  ]
  amounts(at_joints + in_runs)
}

fn purchase_lines(farm: Farm, list: Shopping) -> List<Text> {
  claim result.has(total_line(Total.of(farm, list)))
  claim every charge in Total.of(farm, list).unpriced { result.has(unpriced_line(charge)) }

  total = Total.of(farm, list)
  var lines: List<Text> = [priced(quantity("", ""), "Price", "Cost")]
  for part in list.by_kind { lines.extend(kind_lines(farm.kinds.at(part.number), part)) }
  for item in Hardware.all {
    lines.push(charge_line(item.plural, bill.for_hardware(farm, list, item)))
  }

  lines.push(total_line(total))
  for charge in total.unpriced { lines.push(unpriced_line(charge)) }
  lines
}

fn kind_heading(kind: Kind) -> Text {
  strands = kind.strands.with_noun("strand", "strands")
  strains = kind.strain_metres.map(longest => ", strains to {metres(longest * metre)}") else ""
  "{kind.name} ({strands}, posts at most {metres(kind.gap_limit)} apart{strains})"
}

fn kind_lines(kind: Kind, part: ForKind) -> List<Text> {
  [
    kind_heading(kind),
    quantity("  Fence", metres(part.new_fence)),
    quantity("  Wire", "{part.wire_metres.with_commas()} m"),
    charge_line("  Rolls of {kind.roll_metres.with_commas()} m", bill.for_rolls(kind, part)),
    charge_line("  Line posts", bill.for_line_posts(kind, part)),
  ]
}

fn quantity(item: Str, amount: Str) -> Text { "{item.pad_end(18)} {amount.pad_start(13)}" }

fn priced(line: Str, price: Str, cost: Str) -> Text {
  "{line} {price.pad_start(11)} {cost.pad_start(16)}"
}

fn charge_line(item: Str, charge: Charge) -> Text {
  line = quantity(item, charge.count.with_commas())
  if charge.count == 0 { return line }
  (some(price), some(cost)) =
    (charge.price, charge.cost()) else return priced(line, "no price", "?")
  priced(line, money(price), money(cost))
}

fn total_line(total: Total) -> Text { "Total {total.text().pad_start(55)}" }

fn unpriced_line(charge: Charge) -> Text { "  Unpriced, and left out: {charge.title}" }
