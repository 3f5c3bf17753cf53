import ./samples { depot_json, sample_depot }

// What's said about the sample depot after one piece of its text is replaced.
fn complaint(before: Str, after: Str) -> Text {
  _ = read_depot(depot_json.replace(before, after)) catch e { return "{e}" }
  "accepted"
}

test "an equivalence works in one direction, and an item replaces itself" {
  depot = sample_depot()
  expect depot.rate("tent", "dome") == Rate { sent: 3, owed: 2 }
  expect depot.rate("dome", "tent") is none
  expect depot.rate("tent", "blanket") is none
  expect depot.rate("dome", "dome") == Rate { sent: 1, owed: 1 }
}

test "a substitute needs the longer of the two shelf lives" {
  depot = sample_depot()
  expect depot.shelf_life_needed("tent", "dome") == 365
  expect depot.shelf_life_needed("dome", "tent") == 365
  expect depot.shelf_life_needed("dome", "dome") == 180
}

test "rounding favors the lender" {
  rate = Rate { sent: 3, owed: 2 }
  expect [0, 1, 2, 3, 4, 99].map(sent => rate.settled_by(sent, 10)) == [0, 0, 1, 2, 2, 10]
  expect [0, 1, 2, 3].map(debt => rate.needed_for(debt)) == [0, 2, 3, 5]
}

test "the largest counts don't overflow" {
  most = Int.max_value()
  expect Rate { sent: 1, owed: most }.settled_by(most, most) == most
  expect Rate { sent: most, owed: 1 }.needed_for(most) == i128(most) * most
}

test "rules that make no sense are refused" {
  row = `{"owed": "tent", "owed_units": 2, "sent": "dome", "sent_units": 3}`
  expect complaint(row, "{row}, {row}").contains("the same pair of items")
  expect complaint(`"sent": "dome"`, `"sent": "yurt"`).contains("an item that isn't listed")
  expect complaint(`"sent": "dome"`, `"sent": "tent"`).contains("replaces itself")
  expect complaint(`"sent_units": 3`, `"sent_units": 0`).contains("sent_units")
  expect complaint(`"restrict_after_days": 10`, `"restrict_after_days": 31`).contains("from 1 to")
  expect complaint(`"equivalences"`, `"equivalence"`).contains("equivalence")
  expect complaint(`"bay"`, `"ana"`).contains("appears twice")
  expect complaint(`"bay"`, each(`""`, `"bay "`, `"b\nay"`, `"b\u001bay"`)).contains("padded")
  expect complaint(`"bay"`, `"Cruz Roja Panameña"`) == "accepted"
}
