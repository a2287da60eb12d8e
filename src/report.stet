// Puts a plan into words.
import ./paddocks { Paddock }
import ./shopping { Shopping }

const hectare = 10_000

// A small pen is in square metres, since it would round to almost nothing in hectares.
pub fn area(square_metres: Size) -> Text {
  if square_metres < hectare / 10 { return "{square_metres} m²" }
  hundredths = (square_metres + 50) / 100
  "{(hundredths / 100).with_commas()}.{(hundredths % 100).zero_pad(2)} ha"
}

expect [999, 1000, 12_349, 12_350].map(area) == ["999 m²", "0.10 ha", "1.23 ha", "1.24 ha"]

pub fn enclosure(paddock: Paddock) -> Str {
  if paddock.is_enclosed { "enclosed" } else { "OPEN" }
}

// Each thing to buy, and how much of it.
pub fn purchases(list: Shopping) -> List<(Text, Text)> {
  [
    ("Wire", "{list.wire_metres.with_commas()} m"),
    ("Braced posts", list.braced_posts.with_commas()),
    ("Braces", list.braces.with_commas()),
    ("Bend posts", list.bend_posts.with_commas()),
    ("Line posts", list.line_posts.with_commas()),
    ("Gates", list.gates.with_commas()),
  ]
}
