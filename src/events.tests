import ./testing/samples { day }

test "a refusal is worded with its figures in the right places" {
  (refusal, wording) = each<(Refusal, Str)>(
    (:out_of_order(day(0)), "the ledger has already reached 2027-01-01"),
    (:unknown_agency("zed"), "there's no agency zed"),
    (:unknown_item("yurt"), "there's no item yurt"),
    (:over_limit(200, 100), "it's worth 200, and only 100 may be borrowed"),
    (:more_than_held("L1", 4), "loan L1 has only 4 left to lend onward"),
    (:too_few_to_hand_back("L1", 4), "loan L1 has only 4 left to hand back"),
    (:more_than_outstanding("L1", 6), "loan L1 has only 6 outstanding"),
    (:only_by("ana"), "only ana can do that"),
  )

  expect "{refusal}" == wording
}
