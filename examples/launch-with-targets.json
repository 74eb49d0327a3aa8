{
  "arrivals": [
    [330, 200, 100, 55, 35, 30, 40, 60, 90, 120, 160, 200, 260, 270, 280, 320, 400, 480, 560, 680, 800, 860, 760, 540],
    [330, 200, 100, 55, 35, 30, 40, 60, 90, 120, 160, 200, 260, 270, 280, 320, 400, 480, 560, 680, 800, 860, 760, 540],
    [330, 200, 100, 55, 35, 30, 40, 60, 90, 120, 160, 200, 260, 270, 280, 320, 400, 480, 560, 680, 800, 860, 760, 540],
    [330, 200, 100, 55, 35, 30, 40, 60, 90, 120, 160, 200, 260, 270, 280, 320, 400, 480, 560, 680, 800, 860, 760, 540],
    [330, 200, 100, 55, 35, 30, 40, 60, 90, 120, 160, 200, 260, 270, 280, 340, 440, 540, 640, 780, 920, 1000, 960, 780],
    [560, 360, 200, 110, 65, 45, 50, 80, 150, 260, 400, 520, 620, 700, 760, 800, 820, 820, 840, 900, 980, 1020, 960, 780],
    [560, 360, 200, 110, 65, 45, 50, 80, 150, 260, 400, 520, 620, 700, 760, 800, 820, 800, 800, 820, 860, 840, 720, 500]
  ],
  "accounts": 6000,
  "newcomer_percent": 1,
  "party_sizes": [66, 21, 7, 2, 4],
  "roles": [
    { "name": "tank", "per_team": 1, "popularity": 15 },
    { "name": "damage", "per_team": 2, "popularity": 50 },
    { "name": "support", "per_team": 2, "popularity": 35 }
  ],
  "flexible_percent": 25,
  "skill": { "spread": 350, "friend_spread": 150, "newcomer_handicap": 200, "learning_games": 30, "carry_percent": 40 },
  "patience": { "typical_seconds": 420, "spread": 1.6 },
  "match_minutes": { "shortest": 15, "longest": 30 },
  "play_again_percent": { "after_win": 72, "after_loss": 64, "after_lopsided_loss": 45 },
  "targets": [
    { "group": "top_players", "figure": "p90_wait_seconds", "at_most": 300 },
    { "group": "late_night_parties", "figure": "no_match_percent", "at_most": 12.5 }
  ],
  "policies": [
    { "name": "strict", "start_range": 50, "widen_per_minute": 10, "max_range": 200 },
    { "name": "slow", "start_range": 50, "widen_per_minute": 20 },
    { "name": "fast", "start_range": 50, "widen_per_minute": 200 },
    { "name": "night-aware", "start_range": 50, "widen_per_minute": 20,
      "quiet": { "below_online": 250, "widen_per_minute": 60 } },
    { "name": "anyone", "start_range": 3000, "widen_per_minute": 0 }
  ]
}
