part of shopping

// The length of new wire among these lines whose kind's number is below the limit.
spec fn length_below(fences: Fences, lines: [Line], limit: Int) -> Int {
  lines.sum(line => {
    is_counted = fences.pieces.get(line) is some(piece)
      and piece.planned is :wire
      and piece.kind is some(number)
      and number < limit
    if is_counted { line.length() } else { 0 }
  })
}

proof fn next_kind_adds_its_length(fences: Fences, lines: [Line], number: KindNumber) {
  require lines == fences.pieces.keys()

  claim length_below(fences, lines, number + 1)
    == length_below(fences, lines, number) + length_of_kind(fences, number)
}
