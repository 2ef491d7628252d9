{
  "categories": {
    "B": {
      "min_age": 17,
      "vehicle": ["vehicle_max <= 3500", "passenger_seats <= 8"],
      "trailers": [["trailer_max <= 750"], ["combined_max <= 3500"]]
    },
    "B96": {
      "min_age": 17,
      "vehicle": ["vehicle_max <= 3500", "passenger_seats <= 8"],
      "trailers": [["combined_max <= 4250"]],
      "implies": ["B"]
    },
    "BE": {
      "min_age": 17,
      "vehicle": ["vehicle_max <= 3500", "passenger_seats <= 8"],
      "trailers": [["trailer_max <= 3500"]],
      "implies": ["B96"]
    },
    "BE-old": {
      "min_age": 17,
      "vehicle": ["vehicle_max <= 3500", "passenger_seats <= 8"],
      "trailers": [[]],
      "closed": true
    },
    "C1": {
      "min_age": 18,
      "vehicle": ["vehicle_max > 3500", "vehicle_max <= 7500", "passenger_seats <= 8"],
      "trailers": [["trailer_max <= 750"]]
    },
    "C1E": {
      "min_age": 18,
      "vehicle": ["vehicle_max > 3500", "vehicle_max <= 7500", "passenger_seats <= 8"],
      "trailers": [["combined_max <= 12000", "trailer_max <= vehicle_empty"]],
      "implies": ["C1", "BE"]
    },
    "C": {
      "min_age": 21,
      "vehicle": ["vehicle_max > 3500", "passenger_seats <= 8"],
      "trailers": [["trailer_max <= 750"]],
      "implies": ["C1"]
    },
    "CE": {
      "min_age": 21,
      "vehicle": ["vehicle_max > 3500", "passenger_seats <= 8"],
      "trailers": [[]],
      "implies": ["C", "C1E"]
    },
    "D1": {
      "min_age": 21,
      "vehicle": ["passenger_seats > 8", "passenger_seats < 17"],
      "trailers": [["trailer_max <= 750"]]
    }
  },
  "codes": {
    "01": {"meaning": "eyesight correction", "needs": ["glasses"], "medical": true},
    "78": {"meaning": "automatics only", "needs": ["automatic gearbox"]},
    "101": {"meaning": "not for hire or reward", "needs": ["unpaid trip"]},
    "107": {"meaning": "not more than 8,250 kg", "limits": ["combined_max <= 8250"]}
  },
  "older_rules": [
    {
      "name": "car licenses before 1997",
      "holders_of": "B",
      "issued_before": "1997-01-01",
      "grants": [
        {"category": "BE-old"},
        {"category": "C1E", "codes": ["107"]},
        {"category": "D1", "codes": ["101"]}
      ]
    },
    {
      "name": "trailer licenses before 2013",
      "holders_of": "BE",
      "issued_before": "2013-01-19",
      "grants": [{"category": "BE-old"}]
    }
  ]
}
