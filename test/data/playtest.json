{
  "arrivals": [
    [0, 0, 0, 0, 0, 0, 0, 0, 0, 0, 0, 0, 0, 0, 0, 0, 0, 0, 0, 0, 0, 0, 0, 0],
    [0, 0, 0, 0, 0, 0, 0, 0, 0, 0, 0, 0, 0, 0, 0, 0, 0, 0, 0, 0, 0, 0, 0, 0],
    [0, 0, 0, 0, 0, 0, 0, 0, 0, 0, 0, 0, 0, 0, 0, 0, 0, 0, 0, 0, 0, 0, 0, 0],
    [0, 0, 0, 0, 0, 0, 0, 0, 0, 0, 0, 0, 0, 0, 0, 0, 0, 0, 0, 0, 0, 0, 0, 0],
    [0, 0, 0, 0, 0, 0, 0, 0, 0, 0, 0, 0, 0, 0, 0, 0, 0, 0, 0, 0, 0, 0, 0, 0],
    [0, 0, 0, 0, 0, 0, 0, 0, 0, 0, 0, 0, 0, 0, 0, 0, 0, 0, 800, 800, 800, 800, 0, 0],
    [0, 0, 0, 0, 0, 0, 0, 0, 0, 0, 0, 0, 0, 0, 0, 0, 0, 0, 0, 0, 0, 0, 0, 0]
  ],
  "accounts": 6000,
  "newcomer_percent": 1,
  "party_sizes": [66, 21, 7, 2, 4],
  "roles": [
    { "name": "tank", "per_team": 1, "popularity": 15 },
    { "name": "damage", "per_team": 2, "popularity": 50 },
    { "name": "support", "per_team": 2, "popularity": 35 }
  ],
  "flexible_percent": 25,
  "skill": { "spread": 350, "friend_spread": 150, "newcomer_handicap": 200, "learning_games": 30, "carry_percent": 40 },
  "patience": { "typical_seconds": 420, "spread": 1.6 },
  "match_minutes": { "shortest": 15, "longest": 30 },
  "play_again_percent": { "after_win": 72, "after_loss": 64, "after_lopsided_loss": 45 },
  "policies": [
    { "name": "a", "start_range": 50, "widen_per_minute": 20 },
    { "name": "b", "start_range": 51, "widen_per_minute": 20 }
  ]
}
