{
  "time_zone": "Europe/London",
  "peak": { "days": ["mon", "tue", "wed", "thu", "fri"], "from": "08:00", "until": "18:00" },
  "destinations": [
    { "prefix": "1", "name": "North America", "peak_rate": 0.4, "off_peak_rate": 0.2,
      "increments": { "first": 60, "next": 60 } },
    { "prefix": "44", "name": "UK landline", "peak_rate": 0.06, "off_peak_rate": 0.03,
      "increments": { "first": 30, "next": 6 }, "is_included": true },
    { "prefix": "447", "name": "UK mobile", "peak_rate": 0.1, "off_peak_rate": 0.06,
      "increments": { "first": 1, "next": 1 }, "is_included": true },
    { "prefix": "449", "name": "UK premium", "peak_rate": 1.5, "off_peak_rate": 1.5,
      "increments": { "first": 60, "next": 60 } }
  ],
  "families": [
    { "name": "smith", "included_minutes": 2, "lines": ["447700900001", "447700900002"] },
    { "name": "jones", "included_minutes": 0, "lines": ["447700900003"] }
  ]
}
