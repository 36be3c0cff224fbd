{"single_tracks": [
  {"stations": ["A", "B"], "margin": 1},
  {"stations": ["B", "C"], "margin": 1},
  {"stations": ["C", "D"], "margin": 1}],
"lines": [
  {"name": "R1", "passengers": 100, "calls": [{"at": "A", "today": 46}, {"at": "B", "run": 5, "stop": 1}, {"at": "C", "run": 2, "stop": 1}, {"at": "D", "run": 2}]},
  {"name": "R2", "passengers": 100, "calls": [{"at": "D", "today": 0}, {"at": "C", "run": 4, "stop": 5}, {"at": "B", "run": 3}]},
  {"name": "R3", "passengers": 100, "calls": [{"at": "D", "today": 32}, {"at": "C", "run": 2}]},
  {"name": "R4", "passengers": 100, "calls": [{"at": "D", "today": 42}, {"at": "C", "run": 3, "stop": 1}, {"at": "B", "run": 5, "stop": 1}, {"at": "A", "run": 3}]},
  {"name": "R5", "passengers": 100, "calls": [{"at": "B", "today": 2}, {"at": "C", "run": 4, "stop": 3}, {"at": "D", "run": 4}]},
  {"name": "R6", "passengers": 100, "calls": [{"at": "D", "today": 43}, {"at": "C", "run": 4}]},
  {"name": "R7", "passengers": 100, "calls": [{"at": "C", "today": 26}, {"at": "B", "run": 5, "stop": 1}, {"at": "A", "run": 5}]},
  {"name": "R8", "passengers": 100, "calls": [{"at": "D", "today": 15}, {"at": "C", "run": 3}]},
  {"name": "R9", "passengers": 100, "calls": [{"at": "C", "today": 55}, {"at": "B", "run": 4, "stop": 1}, {"at": "A", "run": 4}]},
  {"name": "R10", "passengers": 100, "calls": [{"at": "A", "today": 10}, {"at": "B", "run": 2, "stop": 1}, {"at": "C", "run": 5, "stop": 1}, {"at": "D", "run": 3}]},
  {"name": "R11", "passengers": 100, "calls": [{"at": "B", "today": 19}, {"at": "C", "run": 2, "stop": 5}, {"at": "D", "run": 2}]},
  {"name": "R12", "passengers": 100, "calls": [{"at": "D", "today": 49}, {"at": "C", "run": 4}]},
  {"name": "R13", "passengers": 100, "calls": [{"at": "A", "today": 13}, {"at": "B", "run": 2, "stop": 1}, {"at": "C", "run": 4}]},
  {"name": "R14", "passengers": 100, "calls": [{"at": "B", "today": 16}, {"at": "A", "run": 6}]},
  {"name": "R15", "passengers": 100, "calls": [{"at": "B", "today": 18}, {"at": "A", "run": 6}]},
  {"name": "R16", "passengers": 100, "calls": [{"at": "D", "today": 33}, {"at": "C", "run": 3}]},
  {"name": "R17", "passengers": 100, "calls": [{"at": "C", "today": 21}, {"at": "D", "run": 4}]},
  {"name": "R18", "passengers": 100, "calls": [{"at": "D", "today": 48}, {"at": "C", "run": 4}]},
  {"name": "R19", "passengers": 100, "calls": [{"at": "B", "today": 6}, {"at": "A", "run": 3}]},
  {"name": "R20", "passengers": 100, "calls": [{"at": "D", "today": 39}, {"at": "C", "run": 5}]},
  {"name": "R21", "passengers": 100, "calls": [{"at": "B", "today": 23}, {"at": "A", "run": 6}]},
  {"name": "R22", "passengers": 100, "calls": [{"at": "D", "today": 2}, {"at": "C", "run": 4}]},
  {"name": "R23", "passengers": 100, "calls": [{"at": "D", "today": 37}, {"at": "C", "run": 3}]},
  {"name": "R24", "passengers": 100, "calls": [{"at": "C", "today": 38}, {"at": "B", "run": 2, "stop": 1}, {"at": "A", "run": 4}]},
  {"name": "R25", "passengers": 100, "calls": [{"at": "D", "today": 35}, {"at": "C", "run": 4, "stop": 3}, {"at": "B", "run": 2}]},
  {"name": "R26", "passengers": 100, "calls": [{"at": "D", "today": 59}, {"at": "C", "run": 4}]},
  {"name": "R27", "passengers": 100, "calls": [{"at": "C", "today": 24}, {"at": "D", "run": 2}]},
  {"name": "R28", "passengers": 100, "calls": [{"at": "D", "today": 38}, {"at": "C", "run": 5}]},
  {"name": "R29", "passengers": 100, "calls": [{"at": "D", "today": 6}, {"at": "C", "run": 2}]},
  {"name": "R30", "passengers": 100, "calls": [{"at": "D", "today": 29}, {"at": "C", "run": 4, "stop": 1}, {"at": "B", "run": 5}]},
  {"name": "R31", "passengers": 100, "calls": [{"at": "B", "today": 39}, {"at": "A", "run": 2}]},
  {"name": "R32", "passengers": 100, "calls": [{"at": "B", "today": 2}, {"at": "A", "run": 4}]},
  {"name": "R33", "passengers": 100, "calls": [{"at": "C", "today": 44}, {"at": "B", "run": 5, "stop": 5}, {"at": "A", "run": 2}]},
  {"name": "R34", "passengers": 100, "calls": [{"at": "A", "today": 12}, {"at": "B", "run": 2}]},
  {"name": "R35", "passengers": 100, "calls": [{"at": "D", "today": 46}, {"at": "C", "run": 3}]},
  {"name": "R36", "passengers": 100, "calls": [{"at": "B", "today": 20}, {"at": "C", "run": 3, "stop": 2}, {"at": "D", "run": 2}]},
  {"name": "R37", "passengers": 100, "calls": [{"at": "B", "today": 35}, {"at": "A", "run": 4}]},
  {"name": "R38", "passengers": 100, "calls": [{"at": "B", "today": 17}, {"at": "A", "run": 6}]},
  {"name": "R39", "passengers": 100, "calls": [{"at": "C", "today": 31}, {"at": "B", "run": 2, "stop": 1}, {"at": "A", "run": 4}]},
  {"name": "R40", "passengers": 100, "calls": [{"at": "D", "today": 50}, {"at": "C", "run": 4, "stop": 2}, {"at": "B", "run": 4, "stop": 5}, {"at": "A", "run": 2}]},
  {"name": "R41", "passengers": 100, "calls": [{"at": "C", "today": 12}, {"at": "D", "run": 2}]},
  {"name": "R42", "passengers": 100, "calls": [{"at": "C", "today": 56}, {"at": "D", "run": 2}]},
  {"name": "R43", "passengers": 100, "calls": [{"at": "C", "today": 25}, {"at": "B", "run": 2, "stop": 1}, {"at": "A", "run": 6}]},
  {"name": "R44", "passengers": 100, "calls": [{"at": "D", "today": 34}, {"at": "C", "run": 4, "stop": 2}, {"at": "B", "run": 2}]},
  {"name": "R45", "passengers": 100, "calls": [{"at": "C", "today": 32}, {"at": "B", "run": 5, "stop": 1}, {"at": "A", "run": 2}]},
  {"name": "R46", "passengers": 100, "calls": [{"at": "D", "today": 44}, {"at": "C", "run": 4}]},
  {"name": "R47", "passengers": 100, "calls": [{"at": "D", "today": 47}, {"at": "C", "run": 4}]},
  {"name": "R48", "passengers": 100, "calls": [{"at": "C", "today": 20}, {"at": "D", "run": 3}]},
  {"name": "R49", "passengers": 100, "calls": [{"at": "B", "today": 58}, {"at": "A", "run": 3}]},
  {"name": "R50", "passengers": 100, "calls": [{"at": "B", "today": 25}, {"at": "A", "run": 6}]},
  {"name": "R51", "passengers": 100, "calls": [{"at": "A", "today": 11}, {"at": "B", "run": 2, "stop": 2}, {"at": "C", "run": 4}]},
  {"name": "R52", "passengers": 100, "calls": [{"at": "C", "today": 24}, {"at": "B", "run": 2, "stop": 1}, {"at": "A", "run": 5}]},
  {"name": "R53", "passengers": 100, "calls": [{"at": "D", "today": 3}, {"at": "C", "run": 4}]},
  {"name": "R54", "passengers": 100, "calls": [{"at": "B", "today": 57}, {"at": "A", "run": 3}]},
  {"name": "New", "passengers": 100, "calls": [{"at": "D"}, {"at": "C", "run": 4}]}],
"connections": [
  {"at": "D", "from": "R27", "to": "R20", "walk": 13, "passengers": 80},
  {"at": "D", "from": "R36", "to": "R23", "walk": 10, "passengers": 20},
  {"at": "D", "from": "R36", "to": "R44", "walk": 7, "passengers": 20},
  {"at": "D", "from": "R17", "to": "R23", "walk": 12, "passengers": 200},
  {"at": "B", "from": "R33", "to": "R1", "walk": 3, "passengers": 80},
  {"at": "C", "from": "R11", "to": "R43", "walk": 4, "passengers": 20},
  {"at": "B", "from": "R34", "to": "R50", "walk": 11, "passengers": 20},
  {"at": "B", "from": "R1", "to": "R5", "walk": 11, "passengers": 200},
  {"at": "A", "from": "R32", "to": "R10", "walk": 4, "passengers": 200},
  {"at": "A", "from": "R54", "to": "R34", "walk": 12, "passengers": 200},
  {"at": "B", "from": "R13", "to": "R43", "walk": 13, "passengers": 20},
  {"at": "C", "from": "R12", "to": "R42", "walk": 3, "passengers": 80},
  {"at": "B", "from": "R52", "to": "R24", "walk": 15, "passengers": 80},
  {"at": "C", "from": "R11", "to": "R30", "walk": 13, "passengers": 200},
  {"at": "B", "from": "R1", "to": "R19", "walk": 15, "passengers": 200},
  {"at": "C", "from": "R18", "to": "R9", "walk": 3, "passengers": 200},
  {"at": "A", "from": "R19", "to": "R13", "walk": 4, "passengers": 80},
  {"at": "B", "from": "R24", "to": "R4", "walk": 12, "passengers": 20},
  {"at": "A", "from": "R9", "to": "R13", "walk": 9, "passengers": 80},
  {"at": "B", "from": "R51", "to": "R14", "walk": 3, "passengers": 80}]}
