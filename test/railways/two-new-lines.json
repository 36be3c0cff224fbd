{"lines": [
  {"name": "R0 out", "passengers": 46, "calls": [{"at": "S1.2", "today": 34}, {"at": "S1.1", "run": 2, "stop": 1, "stretch": 2, "aboard": 75, "today": 37}, {"at": "S0.1", "run": 2, "stop": 1, "stretch": 0, "aboard": 71, "today": 40}, {"at": "S0.2", "run": 4, "stop": 1, "stretch": 0, "aboard": 18, "today": 45}, {"at": "S0.3", "run": 3}]},
  {"name": "R0 in", "passengers": 202, "calls": [{"at": "S0.3", "today": 28}, {"at": "S0.2", "run": 4, "stop": 1, "stretch": 2, "aboard": 29, "today": 33}, {"at": "S0.1", "run": 4, "stop": 1, "stretch": 2, "aboard": 52, "today": 38}, {"at": "S1.1", "run": 6, "stop": 1, "stretch": 2, "aboard": 54, "today": 45}, {"at": "S1.2", "run": 3}]},
  {"name": "R1 out", "passengers": 384, "calls": [{"at": "S1.3", "today": 30}, {"at": "S2.3", "run": 6, "stop": 1, "stretch": 0, "aboard": 57, "today": 37}, {"at": "S2.2", "run": 6, "stop": 1, "stretch": 2, "aboard": 60, "today": 44}, {"at": "Halt1.2.2.2", "run": 3, "stop": 1, "stretch": 0, "aboard": 44, "today": 48}, {"at": "S1.2", "run": 2, "stop": 1, "stretch": 0, "aboard": 10, "today": 51}, {"at": "S0.2", "run": 4, "stop": 1, "stretch": 4, "aboard": 73, "today": 56}, {"at": "S0.1", "run": 4, "stop": 1, "stretch": 0, "aboard": 30, "today": 1}, {"at": "Halt0.0.0.1", "run": 5, "stop": 1, "stretch": 0, "aboard": 61, "today": 7}, {"at": "S0.0", "run": 3}]},
  {"name": "R1 in", "passengers": 655, "calls": [{"at": "S0.0", "today": 29}, {"at": "Halt0.0.0.1", "run": 6, "stop": 1, "stretch": 2, "aboard": 76, "today": 36}, {"at": "S0.1", "run": 4, "stop": 1, "stretch": 0, "aboard": 12, "today": 41}, {"at": "S0.2", "run": 4, "stop": 1, "stretch": 4, "aboard": 35, "today": 46}, {"at": "S1.2", "run": 4, "stop": 1, "stretch": 0, "aboard": 42, "today": 51}, {"at": "Halt1.2.2.2", "run": 2, "stop": 1, "stretch": 0, "aboard": 50, "today": 54}, {"at": "S2.2", "run": 4, "stop": 1, "stretch": 4, "aboard": 46, "today": 59}, {"at": "S2.3", "run": 4, "stop": 1, "stretch": 2, "aboard": 46, "today": 4}, {"at": "S1.3", "run": 5}]},
  {"name": "R2 out", "passengers": 454, "calls": [{"at": "S5.6", "today": 43}, {"at": "S4.6", "run": 4, "stop": 1, "stretch": 2, "aboard": 25, "today": 50}, {"at": "Halt3.6.4.6", "run": 6, "stop": 1, "stretch": 0, "aboard": 51, "today": 57}, {"at": "S3.6", "run": 5, "stop": 1, "stretch": 0, "aboard": 51, "today": 3}, {"at": "S3.5", "run": 4, "stop": 1, "stretch": 4, "aboard": 17, "today": 12}, {"at": "S2.5", "run": 3}]},
  {"name": "R2 in", "passengers": 145, "calls": [{"at": "S2.5", "today": 36}, {"at": "S3.5", "run": 3, "stop": 1, "stretch": 0, "aboard": 12, "today": 40}, {"at": "S3.6", "run": 2, "stop": 1, "stretch": 4, "aboard": 26, "today": 43}, {"at": "Halt3.6.4.6", "run": 3, "stop": 1, "stretch": 4, "aboard": 10, "today": 47}, {"at": "S4.6", "run": 5, "stop": 1, "stretch": 4, "aboard": 36, "today": 53}, {"at": "S5.6", "run": 2}]},
  {"name": "R3 out", "passengers": 57, "calls": [{"at": "S6.4", "today": 25}, {"at": "S6.5", "run": 5, "stop": 1, "stretch": 2, "aboard": 67, "today": 31}, {"at": "S5.5", "run": 3, "stop": 1, "stretch": 2, "aboard": 61, "today": 35}, {"at": "S5.6", "run": 5, "stop": 1, "stretch": 0, "aboard": 68, "today": 41}, {"at": "S6.6", "run": 2}]},
  {"name": "R3 in", "passengers": 432, "calls": [{"at": "S6.6", "today": 36}, {"at": "S5.6", "run": 4, "stop": 1, "stretch": 0, "aboard": 72, "today": 41}, {"at": "S5.5", "run": 3, "stop": 1, "stretch": 2, "aboard": 38, "today": 45}, {"at": "S6.5", "run": 4, "stop": 1, "stretch": 0, "aboard": 45, "today": 50}, {"at": "S6.4", "run": 6}]},
  {"name": "R4 out", "passengers": 594, "calls": [{"at": "S5.5", "today": 2}, {"at": "S6.5", "run": 5, "stop": 1, "stretch": 4, "aboard": 45, "today": 8}, {"at": "S6.4", "run": 6, "stop": 1, "stretch": 0, "aboard": 39, "today": 15}, {"at": "Halt6.3.6.4", "run": 5, "stop": 1, "stretch": 2, "aboard": 14, "today": 21}, {"at": "S6.3", "run": 3, "stop": 1, "stretch": 0, "aboard": 55, "today": 25}, {"at": "S5.3", "run": 4, "stop": 1, "stretch": 4, "aboard": 12, "today": 30}, {"at": "S5.4", "run": 5, "stop": 1, "stretch": 4, "aboard": 65, "today": 36}, {"at": "S4.4", "run": 5, "stop": 1, "stretch": 0, "aboard": 5, "today": 42}, {"at": "S4.3", "run": 3, "stop": 1, "stretch": 0, "aboard": 37, "today": 46}, {"at": "Halt3.3.4.3", "run": 5, "stop": 1, "stretch": 2, "aboard": 33, "today": 52}, {"at": "S3.3", "run": 2, "stop": 1, "stretch": 0, "aboard": 25, "today": 55}, {"at": "Halt3.3.3.4", "run": 6, "stop": 1, "stretch": 2, "aboard": 72, "today": 2}, {"at": "S3.4", "run": 2, "stop": 1, "stretch": 0, "aboard": 9, "today": 5}, {"at": "S3.5", "run": 5}]},
  {"name": "R4 in", "passengers": 24, "calls": [{"at": "S3.5", "today": 40}, {"at": "S3.4", "run": 4, "stop": 1, "stretch": 4, "aboard": 22, "today": 45}, {"at": "Halt3.3.3.4", "run": 4, "stop": 1, "stretch": 0, "aboard": 71, "today": 50}, {"at": "S3.3", "run": 4, "stop": 1, "stretch": 2, "aboard": 14, "today": 57}, {"at": "Halt3.3.4.3", "run": 6, "stop": 1, "stretch": 2, "aboard": 53, "today": 4}, {"at": "S4.3", "run": 4, "stop": 1, "stretch": 2, "aboard": 34, "today": 11}, {"at": "S4.4", "run": 5, "stop": 1, "stretch": 0, "aboard": 14, "today": 17}, {"at": "S5.4", "run": 6, "stop": 1, "stretch": 2, "aboard": 70, "today": 24}, {"at": "S5.3", "run": 5, "stop": 1, "stretch": 4, "aboard": 61, "today": 30}, {"at": "S6.3", "run": 3, "stop": 1, "stretch": 4, "aboard": 43, "today": 34}, {"at": "Halt6.3.6.4", "run": 5, "stop": 1, "stretch": 0, "aboard": 76, "today": 40}, {"at": "S6.4", "run": 4, "stop": 1, "stretch": 0, "aboard": 27, "today": 45}, {"at": "S6.5", "run": 4, "stop": 1, "stretch": 2, "aboard": 48, "today": 50}, {"at": "S5.5", "run": 6}]},
  {"name": "R5 out", "passengers": 647, "calls": [{"at": "S5.1", "today": 17}, {"at": "Halt5.1.5.2", "run": 6, "stop": 1, "stretch": 2, "aboard": 72, "today": 24}, {"at": "S5.2", "run": 6, "stop": 1, "stretch": 0, "aboard": 57, "today": 31}, {"at": "S6.2", "run": 4, "stop": 1, "stretch": 0, "aboard": 28, "today": 36}, {"at": "S6.3", "run": 2, "stop": 1, "stretch": 4, "aboard": 45, "today": 39}, {"at": "Halt6.3.6.4", "run": 5, "stop": 1, "stretch": 4, "aboard": 44, "today": 49}, {"at": "S6.4", "run": 5}]},
  {"name": "R5 in", "passengers": 681, "calls": [{"at": "S6.4", "today": 33}, {"at": "Halt6.3.6.4", "run": 5, "stop": 1, "stretch": 2, "aboard": 23, "today": 39}, {"at": "S6.3", "run": 6, "stop": 1, "stretch": 2, "aboard": 48, "today": 46}, {"at": "S6.2", "run": 5, "stop": 1, "stretch": 0, "aboard": 23, "today": 52}, {"at": "S5.2", "run": 4, "stop": 1, "stretch": 2, "aboard": 30, "today": 57}, {"at": "Halt5.1.5.2", "run": 4, "stop": 1, "stretch": 4, "aboard": 16, "today": 2}, {"at": "S5.1", "run": 5}]},
  {"name": "R6 out", "passengers": 433, "calls": [{"at": "S1.2"}, {"at": "Halt1.2.1.3", "run": 4, "stop": 1, "stretch": 0, "aboard": 25}, {"at": "S1.3", "run": 6, "stop": 1, "stretch": 2, "aboard": 78}, {"at": "Halt0.3.1.3", "run": 2, "stop": 1, "stretch": 0, "aboard": 66}, {"at": "S0.3", "run": 6, "stop": 1, "stretch": 4, "aboard": 43}, {"at": "Halt0.3.0.4", "run": 6, "stop": 1, "stretch": 0, "aboard": 67}, {"at": "S0.4", "run": 4, "stop": 1, "stretch": 2, "aboard": 34}, {"at": "S0.5", "run": 4, "stop": 1, "stretch": 4, "aboard": 72}, {"at": "S1.5", "run": 5, "stop": 1, "stretch": 4, "aboard": 56}, {"at": "S1.4", "run": 4, "stop": 1, "stretch": 2, "aboard": 57}, {"at": "S2.4", "run": 2, "stop": 1, "stretch": 2, "aboard": 28}, {"at": "S2.3", "run": 5, "stop": 1, "stretch": 4, "aboard": 76}, {"at": "S3.3", "run": 4}]},
  {"name": "R6 in", "passengers": 768, "calls": [{"at": "S3.3", "today": 5}, {"at": "S2.3", "run": 6, "stop": 1, "stretch": 0, "aboard": 24, "today": 12}, {"at": "S2.4", "run": 5, "stop": 1, "stretch": 4, "aboard": 49, "today": 22}, {"at": "S1.4", "run": 4, "stop": 1, "stretch": 0, "aboard": 38, "today": 27}, {"at": "S1.5", "run": 3, "stop": 1, "stretch": 4, "aboard": 66, "today": 35}, {"at": "S0.5", "run": 2, "stop": 1, "stretch": 0, "aboard": 35, "today": 38}, {"at": "S0.4", "run": 4, "stop": 1, "stretch": 0, "aboard": 11, "today": 43}, {"at": "Halt0.3.0.4", "run": 5, "stop": 1, "stretch": 4, "aboard": 75, "today": 49}, {"at": "S0.3", "run": 4, "stop": 1, "stretch": 0, "aboard": 72, "today": 54}, {"at": "Halt0.3.1.3", "run": 3, "stop": 1, "stretch": 0, "aboard": 31, "today": 58}, {"at": "S1.3", "run": 4, "stop": 1, "stretch": 0, "aboard": 20, "today": 3}, {"at": "Halt1.2.1.3", "run": 2, "stop": 1, "stretch": 4, "aboard": 41, "today": 6}, {"at": "S1.2", "run": 3}]},
  {"name": "R7 out", "passengers": 863, "calls": [{"at": "S1.5", "today": 47}, {"at": "S0.5", "run": 4, "stop": 1, "stretch": 2, "aboard": 69, "today": 54}, {"at": "S0.6", "run": 5, "stop": 1, "stretch": 0, "aboard": 25, "today": 0}, {"at": "Halt0.6.1.6", "run": 6, "stop": 1, "stretch": 2, "aboard": 73, "today": 9}, {"at": "S1.6", "run": 4, "stop": 1, "stretch": 2, "aboard": 47, "today": 14}, {"at": "S2.6", "run": 5, "stop": 1, "stretch": 0, "aboard": 59, "today": 20}, {"at": "S3.6", "run": 4, "stop": 1, "stretch": 4, "aboard": 7, "today": 25}, {"at": "S3.5", "run": 3, "stop": 1, "stretch": 0, "aboard": 25, "today": 29}, {"at": "S4.5", "run": 6}]},
  {"name": "R7 in", "passengers": 660, "calls": [{"at": "S4.5"}, {"at": "S3.5", "run": 3, "stop": 1, "stretch": 0, "aboard": 75}, {"at": "S3.6", "run": 5, "stop": 1, "stretch": 4, "aboard": 73}, {"at": "S2.6", "run": 5, "stop": 1, "stretch": 4, "aboard": 53}, {"at": "S1.6", "run": 3, "stop": 1, "stretch": 4, "aboard": 80}, {"at": "Halt0.6.1.6", "run": 2, "stop": 1, "stretch": 2, "aboard": 50}, {"at": "S0.6", "run": 5, "stop": 1, "stretch": 4, "aboard": 9}, {"at": "S0.5", "run": 4, "stop": 1, "stretch": 4, "aboard": 80}, {"at": "S1.5", "run": 5}]},
  {"name": "R8 out", "passengers": 827, "calls": [{"at": "S6.2", "today": 21}, {"at": "S5.2", "run": 2, "stop": 1, "stretch": 2, "aboard": 71, "today": 24}, {"at": "Halt4.2.5.2", "run": 6, "stop": 1, "stretch": 4, "aboard": 36, "today": 31}, {"at": "S4.2", "run": 3, "stop": 1, "stretch": 4, "aboard": 14, "today": 35}, {"at": "Halt4.2.4.3", "run": 6, "stop": 1, "stretch": 0, "aboard": 44, "today": 42}, {"at": "S4.3", "run": 6, "stop": 1, "stretch": 4, "aboard": 5, "today": 53}, {"at": "S5.3", "run": 3, "stop": 1, "stretch": 4, "aboard": 40, "today": 1}, {"at": "S6.3", "run": 2, "stop": 1, "stretch": 4, "aboard": 9, "today": 8}, {"at": "Halt6.3.6.4", "run": 5, "stop": 1, "stretch": 4, "aboard": 23, "today": 17}, {"at": "S6.4", "run": 4, "stop": 1, "stretch": 0, "aboard": 49, "today": 22}, {"at": "S6.5", "run": 5, "stop": 1, "stretch": 4, "aboard": 56, "today": 28}, {"at": "S6.6", "run": 3, "stop": 1, "stretch": 2, "aboard": 68, "today": 32}, {"at": "S5.6", "run": 6, "stop": 1, "stretch": 4, "aboard": 43, "today": 41}, {"at": "S4.6", "run": 4}]},
  {"name": "R8 in", "passengers": 696, "calls": [{"at": "S4.6", "today": 33}, {"at": "S5.6", "run": 5, "stop": 1, "stretch": 2, "aboard": 27, "today": 41}, {"at": "S6.6", "run": 2, "stop": 1, "stretch": 2, "aboard": 60, "today": 44}, {"at": "S6.5", "run": 4, "stop": 1, "stretch": 2, "aboard": 57, "today": 51}, {"at": "S6.4", "run": 6, "stop": 1, "stretch": 0, "aboard": 37, "today": 58}, {"at": "Halt6.3.6.4", "run": 6, "stop": 1, "stretch": 0, "aboard": 8, "today": 5}, {"at": "S6.3", "run": 4, "stop": 1, "stretch": 4, "aboard": 41, "today": 10}, {"at": "S5.3", "run": 6, "stop": 1, "stretch": 2, "aboard": 16, "today": 19}, {"at": "S4.3", "run": 6, "stop": 1, "stretch": 0, "aboard": 32, "today": 26}, {"at": "Halt4.2.4.3", "run": 3, "stop": 1, "stretch": 4, "aboard": 68, "today": 30}, {"at": "S4.2", "run": 4, "stop": 1, "stretch": 0, "aboard": 63, "today": 35}, {"at": "Halt4.2.5.2", "run": 3, "stop": 1, "stretch": 0, "aboard": 36, "today": 39}, {"at": "S5.2", "run": 2, "stop": 1, "stretch": 2, "aboard": 42, "today": 42}, {"at": "S6.2", "run": 6}]},
  {"name": "R9 out", "passengers": 887, "calls": [{"at": "S1.5", "today": 0}, {"at": "S0.5", "run": 2, "stop": 1, "stretch": 4, "aboard": 46, "today": 3}, {"at": "S0.6", "run": 6, "stop": 1, "stretch": 2, "aboard": 25, "today": 10}, {"at": "Halt0.6.1.6", "run": 3, "stop": 1, "stretch": 0, "aboard": 11, "today": 14}, {"at": "S1.6", "run": 2, "stop": 1, "stretch": 4, "aboard": 38, "today": 17}, {"at": "S2.6", "run": 2}]},
  {"name": "R9 in", "passengers": 323, "calls": [{"at": "S2.6", "today": 35}, {"at": "S1.6", "run": 3, "stop": 1, "stretch": 2, "aboard": 66, "today": 39}, {"at": "Halt0.6.1.6", "run": 6, "stop": 1, "stretch": 2, "aboard": 74, "today": 46}, {"at": "S0.6", "run": 4, "stop": 1, "stretch": 2, "aboard": 56, "today": 51}, {"at": "S0.5", "run": 2, "stop": 1, "stretch": 0, "aboard": 24, "today": 54}, {"at": "S1.5", "run": 3}]}],
"double_tracks": [
  {"stations": ["S0.0", "Halt0.0.0.1", "S0.1"]},
  {"stations": ["S0.1", "S1.1"]},
  {"stations": ["S0.3", "Halt0.3.0.4", "S0.4"]},
  {"stations": ["S0.6", "Halt0.6.1.6", "S1.6"]},
  {"stations": ["S1.4", "S1.5"]},
  {"stations": ["S1.6", "S2.6"]},
  {"stations": ["S2.2", "S2.3"]},
  {"stations": ["S3.4", "S3.5"]},
  {"stations": ["S3.5", "S4.5"]},
  {"stations": ["S3.6", "Halt3.6.4.6", "S4.6"]},
  {"stations": ["S4.2", "Halt4.2.4.3", "S4.3"]},
  {"stations": ["S4.4", "S5.4"]},
  {"stations": ["S5.6", "S6.6"]},
  {"stations": ["S6.3", "Halt6.3.6.4", "S6.4"]}],
"single_tracks": [
  {"stations": ["S0.1", "S0.2"], "margin": 1},
  {"stations": ["S0.2", "S0.3"], "margin": 1},
  {"stations": ["S0.2", "S1.2"], "margin": 1},
  {"stations": ["S0.3", "Halt0.3.1.3", "S1.3"], "margin": 1},
  {"stations": ["S0.4", "S0.5"], "margin": 1},
  {"stations": ["S0.5", "S0.6"], "margin": 1},
  {"stations": ["S0.5", "S1.5"], "margin": 1},
  {"stations": ["S1.1", "S1.2"], "margin": 1},
  {"stations": ["S1.2", "Halt1.2.1.3", "S1.3"], "margin": 1},
  {"stations": ["S1.2", "Halt1.2.2.2", "S2.2"], "margin": 1},
  {"stations": ["S1.3", "S2.3"], "margin": 1},
  {"stations": ["S1.4", "S2.4"], "margin": 1},
  {"stations": ["S2.3", "S2.4"], "margin": 1},
  {"stations": ["S2.3", "S3.3"], "margin": 1},
  {"stations": ["S2.5", "S3.5"], "margin": 1},
  {"stations": ["S2.6", "S3.6"], "margin": 1},
  {"stations": ["S3.3", "Halt3.3.3.4", "S3.4"], "margin": 1},
  {"stations": ["S3.3", "Halt3.3.4.3", "S4.3"], "margin": 1},
  {"stations": ["S3.5", "S3.6"], "margin": 1},
  {"stations": ["S4.2", "Halt4.2.5.2", "S5.2"], "margin": 1},
  {"stations": ["S4.3", "S4.4"], "margin": 1},
  {"stations": ["S4.3", "S5.3"], "margin": 1},
  {"stations": ["S4.6", "S5.6"], "margin": 1},
  {"stations": ["S5.1", "Halt5.1.5.2", "S5.2"], "margin": 1},
  {"stations": ["S5.2", "S6.2"], "margin": 1},
  {"stations": ["S5.3", "S5.4"], "margin": 1},
  {"stations": ["S5.3", "S6.3"], "margin": 1},
  {"stations": ["S5.5", "S5.6"], "margin": 1},
  {"stations": ["S5.5", "S6.5"], "margin": 1},
  {"stations": ["S6.2", "S6.3"], "margin": 1},
  {"stations": ["S6.4", "S6.5"], "margin": 1},
  {"stations": ["S6.5", "S6.6"], "margin": 1}],
"connections": [
  {"at": "S0.1", "from": "R0 out", "to": "R1 in", "walk": 2, "passengers": 80},
  {"at": "S0.3", "from": "R0 out", "to": "R6 out", "walk": 1, "passengers": 20},
  {"at": "S0.1", "from": "R0 in", "to": "R0 out", "walk": 1, "passengers": 5, "protected": true, "within": 15},
  {"at": "S1.2", "from": "R0 in", "to": "R1 out", "walk": 3, "passengers": 80},
  {"at": "S0.2", "from": "R1 out", "to": "R0 out", "walk": 2, "passengers": 10},
  {"at": "S2.2", "from": "R1 out", "to": "R1 in", "walk": 2, "passengers": 5},
  {"at": "Halt1.2.2.2", "from": "R1 out", "to": "R1 in", "walk": 2, "passengers": 80},
  {"at": "S2.3", "from": "R1 out", "to": "R6 out", "walk": 2, "passengers": 80, "protected": true, "within": 15},
  {"at": "S0.1", "from": "R1 in", "to": "R1 out", "walk": 2, "passengers": 10},
  {"at": "S1.2", "from": "R1 in", "to": "R1 out", "walk": 3, "passengers": 80},
  {"at": "S2.3", "from": "R1 in", "to": "R6 in", "walk": 2, "passengers": 5},
  {"at": "S2.5", "from": "R2 out", "to": "R2 in", "walk": 1, "passengers": 10},
  {"at": "S3.5", "from": "R2 out", "to": "R7 out", "walk": 3, "passengers": 5},
  {"at": "S3.6", "from": "R2 in", "to": "R2 out", "walk": 4, "passengers": 5},
  {"at": "S3.5", "from": "R2 in", "to": "R4 in", "walk": 1, "passengers": 80},
  {"at": "S3.6", "from": "R2 in", "to": "R7 out", "walk": 1, "passengers": 5},
  {"at": "S3.5", "from": "R2 in", "to": "R7 in", "walk": 3, "passengers": 80},
  {"at": "S5.6", "from": "R3 out", "to": "R2 out", "walk": 3, "passengers": 80},
  {"at": "S6.5", "from": "R3 out", "to": "R4 in", "walk": 2, "passengers": 10},
  {"at": "S5.6", "from": "R3 in", "to": "R8 in", "walk": 1, "passengers": 10},
  {"at": "S6.5", "from": "R3 in", "to": "R8 in", "walk": 1, "passengers": 2},
  {"at": "S3.5", "from": "R4 out", "to": "R2 out", "walk": 2, "passengers": 5},
  {"at": "S5.4", "from": "R4 out", "to": "R4 in", "walk": 2, "passengers": 2},
  {"at": "Halt3.3.4.3", "from": "R4 out", "to": "R4 in", "walk": 1, "passengers": 80},
  {"at": "Halt6.3.6.4", "from": "R4 out", "to": "R5 out", "walk": 3, "passengers": 10},
  {"at": "S6.3", "from": "R4 out", "to": "R5 out", "walk": 4, "passengers": 80, "protected": true, "within": 15},
  {"at": "S3.3", "from": "R4 out", "to": "R6 in", "walk": 2, "passengers": 2},
  {"at": "S6.4", "from": "R4 out", "to": "R8 out", "walk": 1, "passengers": 5},
  {"at": "Halt6.3.6.4", "from": "R4 out", "to": "R8 out", "walk": 4, "passengers": 10},
  {"at": "S5.3", "from": "R4 out", "to": "R8 in", "walk": 3, "passengers": 20},
  {"at": "S4.4", "from": "R4 in", "to": "R4 out", "walk": 2, "passengers": 80},
  {"at": "S5.4", "from": "R4 in", "to": "R4 out", "walk": 4, "passengers": 5},
  {"at": "S5.5", "from": "R4 in", "to": "R4 out", "walk": 1, "passengers": 20},
  {"at": "S6.4", "from": "R4 in", "to": "R5 in", "walk": 3, "passengers": 5},
  {"at": "S6.4", "from": "R5 out", "to": "R4 in", "walk": 2, "passengers": 2},
  {"at": "S6.3", "from": "R5 out", "to": "R5 in", "walk": 1, "passengers": 5},
  {"at": "S6.4", "from": "R5 out", "to": "R5 in", "walk": 3, "passengers": 20},
  {"at": "S6.2", "from": "R5 out", "to": "R8 out", "walk": 1, "passengers": 2},
  {"at": "Halt6.3.6.4", "from": "R5 out", "to": "R8 in", "walk": 2, "passengers": 5},
  {"at": "S6.4", "from": "R5 out", "to": "R8 in", "walk": 2, "passengers": 80},
  {"at": "S6.3", "from": "R5 in", "to": "R4 out", "walk": 4, "passengers": 10},
  {"at": "S5.1", "from": "R5 in", "to": "R5 out", "walk": 3, "passengers": 10},
  {"at": "Halt6.3.6.4", "from": "R5 in", "to": "R8 out", "walk": 3, "passengers": 2},
  {"at": "S0.3", "from": "R6 out", "to": "R0 in", "walk": 1, "passengers": 5},
  {"at": "S1.3", "from": "R6 out", "to": "R6 in", "walk": 2, "passengers": 2},
  {"at": "Halt0.3.1.3", "from": "R6 out", "to": "R6 in", "walk": 4, "passengers": 80},
  {"at": "S3.3", "from": "R6 out", "to": "R6 in", "walk": 4, "passengers": 80},
  {"at": "S0.5", "from": "R6 out", "to": "R9 out", "walk": 2, "passengers": 5},
  {"at": "S1.3", "from": "R6 in", "to": "R1 out", "walk": 1, "passengers": 80},
  {"at": "S1.2", "from": "R6 in", "to": "R1 in", "walk": 4, "passengers": 2},
  {"at": "S2.3", "from": "R6 in", "to": "R6 out", "walk": 3, "passengers": 5},
  {"at": "S1.4", "from": "R6 in", "to": "R6 out", "walk": 3, "passengers": 80},
  {"at": "S0.4", "from": "R6 in", "to": "R6 out", "walk": 3, "passengers": 80},
  {"at": "S0.5", "from": "R6 in", "to": "R9 out", "walk": 1, "passengers": 5},
  {"at": "S0.5", "from": "R6 in", "to": "R9 in", "walk": 4, "passengers": 80},
  {"at": "S1.6", "from": "R7 out", "to": "R7 in", "walk": 4, "passengers": 20},
  {"at": "S3.6", "from": "R7 out", "to": "R7 in", "walk": 3, "passengers": 20},
  {"at": "S1.6", "from": "R7 out", "to": "R9 out", "walk": 3, "passengers": 80},
  {"at": "S0.5", "from": "R7 out", "to": "R9 in", "walk": 3, "passengers": 80},
  {"at": "S0.6", "from": "R7 out", "to": "R9 in", "walk": 4, "passengers": 80},
  {"at": "S2.6", "from": "R7 out", "to": "R9 in", "walk": 2, "passengers": 5},
  {"at": "S3.6", "from": "R7 in", "to": "R2 out", "walk": 4, "passengers": 20},
  {"at": "S1.5", "from": "R7 in", "to": "R6 out", "walk": 1, "passengers": 80},
  {"at": "S0.5", "from": "R7 in", "to": "R6 in", "walk": 1, "passengers": 80},
  {"at": "S1.6", "from": "R7 in", "to": "R7 out", "walk": 1, "passengers": 20},
  {"at": "S0.6", "from": "R7 in", "to": "R9 out", "walk": 4, "passengers": 20},
  {"at": "S5.6", "from": "R8 out", "to": "R2 out", "walk": 2, "passengers": 5},
  {"at": "S6.4", "from": "R8 out", "to": "R3 out", "walk": 4, "passengers": 80},
  {"at": "S6.5", "from": "R8 out", "to": "R3 out", "walk": 3, "passengers": 80},
  {"at": "S6.6", "from": "R8 out", "to": "R3 in", "walk": 4, "passengers": 10},
  {"at": "S6.3", "from": "R8 out", "to": "R4 out", "walk": 2, "passengers": 20},
  {"at": "Halt6.3.6.4", "from": "R8 out", "to": "R4 in", "walk": 3, "passengers": 10},
  {"at": "Halt4.2.5.2", "from": "R8 out", "to": "R8 in", "walk": 3, "passengers": 80},
  {"at": "S4.2", "from": "R8 out", "to": "R8 in", "walk": 1, "passengers": 2},
  {"at": "S5.6", "from": "R8 in", "to": "R3 out", "walk": 3, "passengers": 10},
  {"at": "S6.5", "from": "R8 in", "to": "R3 out", "walk": 2, "passengers": 10},
  {"at": "S6.3", "from": "R8 in", "to": "R4 out", "walk": 4, "passengers": 10},
  {"at": "S6.5", "from": "R8 in", "to": "R4 in", "walk": 2, "passengers": 80},
  {"at": "Halt6.3.6.4", "from": "R8 in", "to": "R4 in", "walk": 3, "passengers": 20},
  {"at": "S4.3", "from": "R8 in", "to": "R4 in", "walk": 4, "passengers": 5},
  {"at": "S6.2", "from": "R8 in", "to": "R5 in", "walk": 4, "passengers": 80},
  {"at": "S5.6", "from": "R8 in", "to": "R8 out", "walk": 3, "passengers": 80},
  {"at": "S6.6", "from": "R8 in", "to": "R8 out", "walk": 3, "passengers": 20},
  {"at": "Halt6.3.6.4", "from": "R8 in", "to": "R8 out", "walk": 1, "passengers": 20},
  {"at": "Halt4.2.4.3", "from": "R8 in", "to": "R8 out", "walk": 1, "passengers": 80},
  {"at": "S6.2", "from": "R8 in", "to": "R8 out", "walk": 3, "passengers": 20},
  {"at": "S0.6", "from": "R9 out", "to": "R7 in", "walk": 2, "passengers": 5},
  {"at": "S1.6", "from": "R9 out", "to": "R7 in", "walk": 4, "passengers": 5},
  {"at": "S0.6", "from": "R9 in", "to": "R7 out", "walk": 3, "passengers": 80},
  {"at": "S1.5", "from": "R9 in", "to": "R7 out", "walk": 1, "passengers": 10},
  {"at": "S0.6", "from": "R9 in", "to": "R7 in", "walk": 1, "passengers": 80},
  {"at": "S1.6", "from": "R9 in", "to": "R9 out", "walk": 2, "passengers": 5},
  {"at": "S0.5", "from": "R9 in", "to": "R9 out", "walk": 3, "passengers": 5},
  {"at": "S1.5", "from": "R9 in", "to": "R9 out", "walk": 3, "passengers": 10}]}
