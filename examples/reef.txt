# A mixed reef, with a blue dawn and dusk, a white noon, and a moon that crosses midnight.
points 14
limit 250

color royal-blue
  07:00 0
  09:30 85 smooth
  18:00 85
  20:45 0 smooth

color violet
  07:40 0
  10:00 60 smooth
  17:30 60
  20:00 0 smooth

color white
  09:00 0
  13:00 70 smooth
  18:00 0 smooth

color red
  08:30 0
  09:15 15
  10:30 8
  16:45 8
  17:45 20
  18:40 0

color moon
  21:30 0
  23:50 2 smooth
  02:10 0 smooth
