// A small depot that the other tests share.
import ./depot { Depot, read_depot }

pub const depot_json = """
  \{
    "items": \{
      "tent": \{"value": 100, "min_shelf_life_days": 365},
      "dome": \{"value": 70, "min_shelf_life_days": 180},
      "blanket": \{"value": 5, "min_shelf_life_days": 0}
    },
    "equivalences": [\{"owed": "tent", "owed_units": 2, "sent": "dome", "sent_units": 3}],
    "agencies": \{"ana": \{"limit": 10000}, "bay": \{"limit": 10000}, "cruz": \{"limit": 3000}},
    "terms": \{
      "loan_days": 90, "call_in_days": 14, "recall_grace_days": 45,
      "restrict_after_days": 10, "restricted_percent": 50, "suspend_after_days": 30
    }
  }
  """

pub fn sample_depot() -> Depot {
  read_depot(depot_json) catch e { panic("{e}") }
}
