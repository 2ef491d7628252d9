{
  "date": "2027-01-08",
  "driver": {
    "born": "2001-05-20",
    "license": [{"category": "B", "issued": "2019-09-02"}]
  },
  "vehicle": {
    "max_kg": 2400,
    "empty_kg": 1750,
    "load_kg": 200,
    "passenger_seats": 4,
    "tows_braked_kg": 2000,
    "tows_unbraked_kg": 750
  },
  "trailer": {"max_kg": 1300, "empty_kg": 700, "load_kg": 0, "has_brakes": true}
}
