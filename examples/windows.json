{
  "single_tracks": [
    {"stations": ["Aarfeld", "Birkegg"], "margin": 1},
    {"stations": ["Birkegg", "Oberwil"], "margin": 1}
  ],
  "lines": [
    {"name": "S1", "passengers": 200, "calls": [
      {"at": "Aarfeld", "today": 12, "window": [55, 5]},
      {"at": "Birkegg", "run": 9, "stop": 1, "stretch": 2, "aboard": 30,
        "today": 23, "window": [16, 25]},
      {"at": "Oberwil", "run": 8}
    ]}
  ]
}
