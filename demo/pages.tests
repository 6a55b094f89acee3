// Returns the rows of the pages that these lines complete, where the first begins at beat 3.
fn collect_all(lines: [Str]) -> Text {
  var pages = Pages(3), rows = List<Text>()
  for _ in 0..2 { pages.want_another() }
  for line in lines { rows.append(pages.collect(line) else []) }

  rows.join(", ")
}

const first: [Str] = ["score 1 3 beat 3", "score 2 3 C4 Aa", "score 3 3 A ann"]
const second: [Str] = ["score 1 3 beat 19", "score 2 3 D4 Bb", "score 3 3 B ben"]

test "a page is put together from several answers, in the order of its rows" {
  expect collect_all([first[0], first[2], first[2]]) == ""
  expect collect_all([first[0], first[2], first[1]]) == "beat 3, C4 Aa, A ann"
}

test "late rows of the first page are no part of the second" {
  lines: List<Str> = each(
    [first[0], first[1], first[2]],
    [first[1], first[2]],
    [second[0], first[0], first[1], first[2]],
    [second[0], first[1], second[1], second[2]],
  )
  expect collect_all(first + lines + second) == "beat 3, C4 Aa, A ann, beat 19, D4 Bb, B ben"
}

test "a page that gains a row between two answers is taken from the later one" {
  longer: List<Str> = [
    "score 1 4 beat 3",
    "score 2 4 C4 Aa",
    "score 3 4 A ann",
    "score 4 4 some notes may be missing",
  ]
  expect collect_all(first[..2] + longer[2..] + longer)
    == "beat 3, C4 Aa, A ann, some notes may be missing"
}
