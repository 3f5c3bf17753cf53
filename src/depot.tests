import random { Rng }
import ./testing/samples { depot_json, sample_depot }

// What's said about the sample depot after one piece of its text is replaced.
fn complaint(before: Str, after: Str) -> Text {
  _ = read_depot(depot_json.replace(before, after)) catch e { return "{e}" }
  "accepted"
}

test "an equivalence works in one direction, and an item replaces itself" {
  depot = sample_depot()
  expect depot.rate("tent", "dome") == Rate { sent: 3, owed: 2 }
  expect depot.rate("dome", "tent") is none
  expect depot.rate("tent", "blanket") is none
  expect depot.rate("dome", "dome") == Rate { sent: 1, owed: 1 }
}

test "a substitute needs the longer of the two shelf lives" {
  depot = sample_depot()
  expect depot.shelf_life_needed("tent", "dome") == 365
  expect depot.shelf_life_needed("dome", "tent") == 365
  expect depot.shelf_life_needed("dome", "dome") == 180
}

test "rounding favors the lender" {
  rate = Rate { sent: 3, owed: 2 }
  expect [0, 1, 2, 3, 4, 99].map(sent => rate.settled_by(sent, 10)) == [0, 0, 1, 2, 2, 10]
  expect [0, 1, 2, 3].map(debt => rate.needed_for(debt)) == [0, 2, 3, 5]
}

test "the largest counts don't overflow" {
  most = Int.max_value()
  expect Rate { sent: 1, owed: most }.settled_by(most, most) == most
  expect Rate { sent: most, owed: 1 }.needed_for(most) == i128(most) * most
}

test "rules that make no sense are refused" {
  row = `{"owed": "tent", "owed_units": 2, "sent": "dome", "sent_units": 3}`
  expect complaint(row, "{row}, {row}").contains("the same pair of items")
  expect complaint(`"sent": "dome"`, `"sent": "yurt"`).contains("an item that isn't listed")
  expect complaint(`"sent": "dome"`, `"sent": "tent"`).contains("replaces itself")
  expect complaint(`"sent_units": 3`, `"sent_units": 0`).contains("sent_units")
  expect complaint(`"restrict_after_days": 10`, `"restrict_after_days": 31`).contains("from 1 to")
  expect complaint(`"equivalences"`, `"equivalence"`).contains("equivalence")
  expect complaint(`"bay"`, `"ana"`).contains("appears twice")
  expect complaint(`"bay"`, each(`""`, `"bay "`, `"b\nay"`, `"b\u001bay"`)).contains("padded")
  expect complaint(`"bay"`, `"Cruz Roja Panameña"`) == "accepted"
}

// The ways to type each character of a lot's code, which a reader would take for the same.
const spellings: List<List<Text>> = [
  ["a", "A", "\u{ff21}"],
  ["b", "B"],
  ["n", "N"],
  ["ñ", "Ñ", "n\u{303}", "N\u{200d}\u{303}"],
  ["1", "\u{ff11}"],
  ["2"],
  ["/", "\u{ff0f}"],
  ["-", "\u{2010}", "\u{2011}", "\u{2013}", "\u{2014}", "\u{2212}"],
  [" 0", "  0", "\u{a0}0", "\u{202f}0", " \u{200b} 0"],
  ["0"],
]

const invisibles: List<Text> = ["", "", "", "\u{ad}", "\u{200b}", "\u{2060}", "\u{feff}"]

fn typed_code(edit rng: Rng, characters: [Int]) -> Text {
  var code = "L"
  for character in characters {
    ways = spellings[character]
    code.add(ways[rng.below(ways.size)] + invisibles[rng.below(invisibles.size)])
  }

  code
}

test "two codes name the same lot exactly when they read the same" (seed: u64) {
  var rng = random.new(seed)
  first = List<Int>.filled_by(1 + rng.below(6), _ => rng.below(spellings.size))
  var second = copy first
  at = rng.below(first.size)
  match rng.below(4) {
    0 => second[at] = rng.below(spellings.size)
    1 => _ = second.remove(at)
    else => {}
  }

  lot = Lot("tent", typed_code(edit rng, first))
  code = typed_code(edit rng, second)
  expect (Lot("tent", code) == lot) == (first == second)
  expect Lot("dome", code) != lot
}
