{
  "items": {
    "family tent": {"value": 400, "min_shelf_life_days": 730},
    "dome tent": {"value": 280, "min_shelf_life_days": 730},
    "thermal blanket": {"value": 8, "min_shelf_life_days": 365},
    "fleece blanket": {"value": 5, "min_shelf_life_days": 365}
  },
  "equivalences": [
    {"owed": "family tent", "owed_units": 2, "sent": "dome tent", "sent_units": 3},
    {"owed": "thermal blanket", "owed_units": 1, "sent": "fleece blanket", "sent_units": 2}
  ],
  "agencies": {
    "Istmo Aid": {"limit": 150000},
    "Refugio": {"limit": 100000},
    "Darién Relief": {"limit": 40000}
  },
  "terms": {
    "loan_days": 90,
    "call_in_days": 14,
    "recall_grace_days": 45,
    "restrict_after_days": 14,
    "restricted_percent": 50,
    "suspend_after_days": 30
  }
}
