import random

const invisible: List<Text> = ["\u{ad}", "\u{200b}", "\u{200e}", "\u{202c}", "\u{2060}", "\u{feff}"]

// Each row has the ways in which one character is typed or pasted, with the usual way first.
const spellings: List<List<Text>> = [
  ["A", "a", "Ａ", "ａ"],
  ["7", "７"],
  ["-", "\u{2010}", "\u{2011}", "\u{2013}", "\u{2014}", "\u{2212}", "－"],
  ["B C", "b  c", "B\u{a0}C", "B\u{2009}C", "B\tC", "B \u{200b} C"],
  ["É", "é", "e\u{301}"],
  ["Т", "т"],
  ["\u{3bc}", "\u{b5}"],
  ["\u{3a9}", "\u{2126}"],
  ["."],
  ["/"],
  ["#"],
]

test "a part number is read the same however it's spelled, and keeps all that can be seen" (
  seed: u64,
) {
  var rng = random.new(seed), typed = " ", usual = ""
  for _ in 0..=rng.below(8) {
    ways = spellings[rng.below(spellings.size)]
    usual.add(ways[0])
    typed.add(ways[rng.below(ways.size)])
    if rng.below(3) == 0 { typed.add(invisible[rng.below(invisible.size)]) }
  }

  expect read_part_number(typed) == usual
}

test "a part number that can't be seen at all is refused" {
  for it in invisible { expect read_part_number(" {it} ") is none }
}

test "reading a part number again doesn't change it" (typed: Text) {
  if read_part_number(typed) is some(number) { expect read_part_number(number) == number }
}
