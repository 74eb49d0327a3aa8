{
  "arrivals": [[12, 5, 2, 1, 0, 0, 0, 0, 0, 0, 0, 0, 8, 0, 0, 0, 0, 0, 15, 25, 30, 30, 25, 18]],
  "accounts": 200,
  "newcomer_percent": 4,
  "party_sizes": [1],
  "roles": [{ "name": "duelist", "per_team": 1, "popularity": 1 }],
  "skill": { "spread": 200, "friend_spread": 200 },
  "patience": { "typical_seconds": 300 },
  "search_every_seconds": 10,
  "policies": [
    { "name": "slow", "start_range": 30, "widen_per_minute": 20 },
    { "name": "fast", "start_range": 30, "widen_per_minute": 300 }
  ]
}
