{
  "early_store": 60,
  "chutes": [
    {"id": "A1", "row": "A", "max_bags": 120, "leased_to": "BA"},
    {"id": "A2", "row": "A", "max_bags": 120, "leased_to": "BA"},
    {"id": "A3", "row": "A", "max_bags": 120, "leased_to": "BA"},
    {"id": "B1", "row": "B", "max_bags": 100},
    {"id": "B2", "row": "B", "max_bags": 130, "max_flights": 2}
  ],
  "flights": [
    {"id": "BA430", "airline": "BA", "opens": "04:30", "closes": "06:30", "bags": [
      {"at": "04:00", "count": 20}, {"at": "05:30", "count": 70},
      {"at": "05:45", "count": 25, "category": "transfer"}
    ]},
    {"id": "LH901", "airline": "LH", "opens": "04:15", "closes": "06:15", "bags": [
      {"at": "05:00", "count": 60},
      {"at": "05:15", "count": 30, "category": "transfer"},
      {"at": "05:30", "count": 8, "category": "priority"}
    ]},
    {"id": "U2211", "airline": "U2", "opens": "05:00", "closes": "07:00", "bags": [
      {"at": "05:30", "count": 110}
    ]},
    {"id": "AF181", "airline": "AF", "opens": "06:00", "closes": "08:00", "latest_opening": "06:45",
      "keep_apart": ["priority"], "bags": [
      {"at": "06:05", "count": 35}, {"at": "07:00", "count": 50},
      {"at": "07:00", "count": 12, "category": "priority"}
    ]}
  ]
}
