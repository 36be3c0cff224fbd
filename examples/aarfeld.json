{
  "single_tracks": [
    {"stations": ["Aarfeld", "Mühlau", "Birkegg"], "margin": 1},
    {"stations": ["Birkegg", "Rüti", "Oberwil"], "margin": 1},
    {"stations": ["Oberwil", "Hochtal"], "margin": 1},
    {"stations": ["Birkegg", "Tannmatt"], "margin": 1},
    {"stations": ["Tannmatt", "Bad Felsen"], "margin": 1},
    {"stations": ["Aarfeld", "Lindach"], "margin": 1},
    {"stations": ["Lindach", "Rebberg"], "margin": 1},
    {"stations": ["Rebberg", "Seestadt"], "margin": 1}
  ],
  "double_tracks": [
    {"stations": ["Westheim", "Aarfeld", "Seestadt"]}
  ],
  "lines": [
    {"name": "IR east", "passengers": 620, "calls": [
      {"at": "Westheim"},
      {"at": "Aarfeld", "run": 19, "stop": 1, "stretch": 2, "aboard": 310},
      {"at": "Seestadt", "run": 23}
    ]},
    {"name": "IR west", "passengers": 600, "calls": [
      {"at": "Seestadt"},
      {"at": "Aarfeld", "run": 23, "stop": 1, "stretch": 2, "aboard": 310},
      {"at": "Westheim", "run": 19}
    ]},
    {"name": "S1 up", "passengers": 280, "calls": [
      {"at": "Aarfeld"},
      {"at": "Mühlau", "run": 4, "stop": 1},
      {"at": "Birkegg", "run": 5, "stop": 1, "stretch": 5, "aboard": 45},
      {"at": "Rüti", "run": 6, "stop": 1},
      {"at": "Oberwil", "run": 3, "stop": 1, "stretch": 4, "aboard": 45},
      {"at": "Hochtal", "run": 8}
    ]},
    {"name": "S1 down", "passengers": 260, "calls": [
      {"at": "Hochtal"},
      {"at": "Oberwil", "run": 8, "stop": 1, "stretch": 4, "aboard": 45},
      {"at": "Rüti", "run": 3, "stop": 1},
      {"at": "Birkegg", "run": 6, "stop": 1, "stretch": 5, "aboard": 45},
      {"at": "Mühlau", "run": 5, "stop": 1},
      {"at": "Aarfeld", "run": 4}
    ]},
    {"name": "S2 up", "passengers": 110, "calls": [
      {"at": "Birkegg"},
      {"at": "Tannmatt", "run": 7, "stop": 1, "stretch": 4, "aboard": 25},
      {"at": "Bad Felsen", "run": 9}
    ]},
    {"name": "S2 down", "passengers": 90, "calls": [
      {"at": "Bad Felsen"},
      {"at": "Tannmatt", "run": 9, "stop": 1, "stretch": 4, "aboard": 25},
      {"at": "Birkegg", "run": 7}
    ]},
    {"name": "S3 out", "passengers": 190, "calls": [
      {"at": "Aarfeld"},
      {"at": "Lindach", "run": 11, "stop": 1, "stretch": 5, "aboard": 30},
      {"at": "Rebberg", "run": 9, "stop": 1, "stretch": 5, "aboard": 30},
      {"at": "Seestadt", "run": 13}
    ]},
    {"name": "S3 in", "passengers": 170, "calls": [
      {"at": "Seestadt"},
      {"at": "Rebberg", "run": 13, "stop": 1, "stretch": 5, "aboard": 30},
      {"at": "Lindach", "run": 9, "stop": 1, "stretch": 5, "aboard": 30},
      {"at": "Aarfeld", "run": 11}
    ]}
  ],
  "connections": [
    {"at": "Aarfeld", "from": "IR east", "to": "S1 up", "walk": 3, "passengers": 70,
      "protected": true, "within": 12},
    {"at": "Aarfeld", "from": "S1 down", "to": "IR west", "walk": 3, "passengers": 75,
      "protected": true, "within": 12},
    {"at": "Aarfeld", "from": "IR west", "to": "S1 up", "walk": 3, "passengers": 40},
    {"at": "Aarfeld", "from": "S1 down", "to": "IR east", "walk": 3, "passengers": 35},
    {"at": "Aarfeld", "from": "IR east", "to": "S3 out", "walk": 4, "passengers": 30},
    {"at": "Aarfeld", "from": "S3 in", "to": "IR west", "walk": 4, "passengers": 30},
    {"at": "Aarfeld", "from": "S1 down", "to": "S3 out", "walk": 2, "passengers": 15},
    {"at": "Aarfeld", "from": "S3 in", "to": "S1 up", "walk": 2, "passengers": 15},
    {"at": "Birkegg", "from": "S1 up", "to": "S2 up", "walk": 2, "passengers": 45,
      "protected": true, "within": 6},
    {"at": "Birkegg", "from": "S2 down", "to": "S1 down", "walk": 2, "passengers": 40},
    {"at": "Birkegg", "from": "S1 down", "to": "S2 up", "walk": 2, "passengers": 10},
    {"at": "Birkegg", "from": "S2 down", "to": "S1 up", "walk": 2, "passengers": 10},
    {"at": "Seestadt", "from": "S3 out", "to": "IR west", "walk": 3, "passengers": 8},
    {"at": "Seestadt", "from": "IR east", "to": "S3 in", "walk": 3, "passengers": 8}
  ]
}
