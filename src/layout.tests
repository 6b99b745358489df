import random

test "cells with no marks are laid out as the library does it" (
  seed: u64,
  alignments: List<Align>,
) {
  var rng = random.new(seed)
  pieces = [
    "a",
    "Ann Li",
    "李",
    "e\u{301}",
    "\u{200b}",
    "\u{2764}\u{fe0f}",
    "\u{5e9}",
    "x \u{200b}",
  ]
  size = 1 + rng.below(5)
  rows = List.filled_by(rng.below(5), _ => List.filled_by(size, _ => {
    pieces[rng.below(pieces.size)].repeat(1 + rng.below(3))
  }))

  expect columns(rows, alignments) == unicode.format_table(rows, alignments)
}
