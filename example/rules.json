{
  "roll_day": { "month": 1, "day": 31 },
  "lapse": { "keep_within_months": 24, "restart_after_months": 120 },
  "resignation": { "keep_within_months": 0, "restart_after_months": 36 },
  "duplicates": "join",
  "children": { "under_age": 14, "family_walks_at": "guardian" },
  "section_size": 4,
  "posts": [
    { "name": "Guiding cross", "places": 1, "years": 15 },
    { "name": "Banner", "places": 2, "years": 10 },
    { "name": "Lantern", "places": 2, "years": 0 }
  ]
}
