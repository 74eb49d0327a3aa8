{
  "arrivals": [[0, 0, 0, 3, 0, 0, 0, 0, 0, 0, 0, 0, 0, 0, 0, 0, 0, 0, 0, 0, 20, 0, 0, 0]],
  "accounts": 60,
  "party_sizes": [1],
  "roles": [{ "name": "duelist", "per_team": 1, "popularity": 1 }],
  "skill": { "spread": 150, "friend_spread": 150 },
  "patience": { "typical_seconds": 900, "spread": 1 },
  "play_again_percent": { "after_win": 0, "after_loss": 0, "after_lopsided_loss": 0 },
  "policies": [{ "name": "open", "start_range": 3000, "widen_per_minute": 0 }]
}
