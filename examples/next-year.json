{
  "double_tracks": [
    {"stations": ["Westheim", "Aarfeld", "Seestadt"]},
    {"stations": ["Aarfeld", "Birkegg"]}
  ],
  "lines": [
    {"name": "IR", "passengers": 600, "calls": [
      {"at": "Westheim", "today": 40},
      {"at": "Aarfeld", "run": 19}
    ]},
    {"name": "S1", "passengers": 200, "calls": [
      {"at": "Birkegg", "today": 55},
      {"at": "Aarfeld", "run": 9}
    ]},
    {"name": "S2", "passengers": 100, "calls": [
      {"at": "Aarfeld"},
      {"at": "Seestadt", "run": 20}
    ]}
  ],
  "connections": [
    {"at": "Aarfeld", "from": "IR", "to": "S2", "walk": 3, "passengers": 20},
    {"at": "Aarfeld", "from": "S1", "to": "S2", "walk": 2, "passengers": 50}
  ]
}
