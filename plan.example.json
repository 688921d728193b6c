{
  "station": {
    "tank_places": 4,
    "max_water_celsius": 21.0,
    "rest_hours": 72,
    "passage_gap_seconds": 60,
    "utc_offset_minutes": -480
  },
  "groups": {
    "snake-wild": ["3DD.00000000A1", "3DD.00000000A2", "3DD.00000000A3", "3DD.00000000A4"],
    "yakima-hatchery": ["3DD.00000000B1", "3DD.00000000B2", "3DD.00000000B3"]
  },
  "studies": {
    "genetics": {
      "groups": ["snake-wild", "yakima-hatchery"],
      "first_day": "2027-01-01",
      "last_day": "2027-12-31",
      "season_quota": 730,
      "daily_quota": 3,
      "interval": 1
    },
    "telemetry": {
      "groups": ["snake-wild"],
      "first_day": "2027-01-01",
      "last_day": "2027-06-30",
      "season_quota": 200,
      "daily_quota": 2,
      "interval": 2
    }
  }
}
