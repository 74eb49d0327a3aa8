{
  "arrivals": [[0, 0, 0, 6, 0, 0, 0, 0, 0, 0, 0, 0, 30, 0, 0, 0, 0, 0, 0, 0, 0, 0, 0, 0]],
  "accounts": 40,
  "party_sizes": [1],
  "roles": [{ "name": "duelist", "per_team": 1, "popularity": 1 }],
  "skill": { "spread": 0, "friend_spread": 0 },
  "patience": { "typical_seconds": 300, "spread": 1 },
  "play_again_percent": { "after_win": 0, "after_loss": 0, "after_lopsided_loss": 0 },
  "ratings": { "step": 0, "placement_step": 0 },
  "search_every_seconds": 60,
  "policies": [{ "name": "open", "start_range": 0, "widen_per_minute": 10 }]
}
