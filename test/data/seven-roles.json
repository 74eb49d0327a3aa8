{
  "arrivals": [
    [0, 0, 0, 0, 0, 0, 0, 0, 0, 0, 0, 0, 0, 0, 0, 0, 0, 0, 0, 0, 60, 0, 0, 0],
    [0, 0, 0, 0, 0, 0, 0, 0, 0, 0, 0, 0, 0, 0, 0, 0, 0, 0, 0, 0, 0, 0, 0, 0],
    [0, 0, 0, 0, 0, 0, 0, 0, 0, 0, 0, 0, 0, 0, 0, 0, 0, 0, 0, 0, 0, 0, 0, 0],
    [0, 0, 0, 0, 0, 0, 0, 0, 0, 0, 0, 0, 0, 0, 0, 0, 0, 0, 0, 0, 0, 0, 0, 0],
    [0, 0, 0, 0, 0, 0, 0, 0, 0, 0, 0, 0, 0, 0, 0, 0, 0, 0, 0, 0, 0, 0, 0, 0],
    [0, 0, 0, 0, 0, 0, 0, 0, 0, 0, 0, 0, 0, 0, 0, 0, 0, 0, 0, 0, 0, 0, 0, 0],
    [0, 0, 0, 0, 0, 0, 0, 0, 0, 0, 0, 0, 0, 0, 0, 0, 0, 0, 0, 0, 0, 0, 0, 0]
  ],
  "accounts": 300,
  "newcomer_percent": 4,
  "party_sizes": [3, 2, 1],
  "roles": [
    { "name": "탱커", "per_team": 1, "popularity": 1 },
    { "name": "힐러", "per_team": 1, "popularity": 1 },
    { "name": "c", "per_team": 1, "popularity": 1 },
    { "name": "d", "per_team": 1, "popularity": 1 },
    { "name": "e", "per_team": 1, "popularity": 1 },
    { "name": "f", "per_team": 1, "popularity": 1 },
    { "name": "g", "per_team": 1, "popularity": 1 }
  ],
  "skill": { "spread": 200, "friend_spread": 200 },
  "patience": { "typical_seconds": 1200 },
  "search_every_seconds": 120,
  "flexible_percent": 30,
  "play_again_percent": { "after_win": 50, "after_loss": 30, "after_lopsided_loss": 0 },
  "policies": [{ "name": "p", "start_range": 30, "widen_per_minute": 20 }]
}
