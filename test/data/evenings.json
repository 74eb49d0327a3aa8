{
  "arrivals": [[0, 0, 0, 1, 0, 0, 0, 0, 0, 0, 0, 0, 0, 0, 0, 0, 0, 0, 0, 0, 12, 8, 0, 0]],
  "accounts": 40,
  "party_sizes": [1],
  "roles": [{ "name": "any", "per_team": 1, "popularity": 1 }],
  "skill": { "spread": 150, "friend_spread": 0 },
  "patience": { "typical_seconds": 400 },
  "policies": [
    { "name": "near", "start_range": 20, "widen_per_minute": 10 },
    { "name": "far", "start_range": 1000, "widen_per_minute": 0 }
  ]
}
