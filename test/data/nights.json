{
  "arrivals": [[0, 0, 25, 12, 0, 0, 0, 0, 0, 0, 0, 0, 0, 0, 0, 0, 0, 0, 0, 0, 70, 70, 0, 0]],
  "accounts": 150,
  "party_sizes": [3, 1],
  "roles": [
    { "name": "tank", "per_team": 1, "popularity": 2 },
    { "name": "damage", "per_team": 1, "popularity": 3 }
  ],
  "flexible_percent": 30,
  "skill": { "spread": 300, "friend_spread": 100 },
  "patience": { "typical_seconds": 400 },
  "policies": [
    { "name": "slow", "start_range": 50, "widen_per_minute": 15 },
    { "name": "middle", "start_range": 50, "widen_per_minute": 80 },
    { "name": "quiet", "start_range": 50, "widen_per_minute": 60,
      "quiet": { "below_online": 25, "widen_per_minute": 150 } },
    { "name": "anyone", "start_range": 3000, "widen_per_minute": 0 }
  ]
}
