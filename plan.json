{
  "destinations": [
    { "prefix": "1", "name": "North America", "rate": 0.2,
      "increments": { "first": 60, "next": 60 } },
    { "prefix": "44", "name": "UK landline", "rate": 0.03,
      "increments": { "first": 30, "next": 6 } },
    { "prefix": "447", "name": "UK mobile", "rate": 0.06,
      "increments": { "first": 1, "next": 1 } },
    { "prefix": "449", "name": "UK premium", "rate": 1.5,
      "increments": { "first": 60, "next": 60 } }
  ],
  "families": [
    { "name": "smith", "lines": ["447700900001", "447700900002"] },
    { "name": "jones", "lines": ["447700900003"] }
  ]
}
