# The nightingale, for an antique box that changes tracks once a turn.

changes fixed
step 6

phrase crescendo
  slide F6 A6 230, pause 130
  slide F6 A6 200, pause 110
  slide F#6 Bb6 170, pause 90
  slide G6 B6 140, pause 70
  slide G6 C7 110, pause 60
  trill E7 A7 420 10, slide E7 C8 50
  pause 450 to 1000

phrase jug jug
  2x slide B7 G7 35, pause 75
  8x slide F7 F6 45, pause 60
  slide A6 A7 90, slide A7 E7 60
  pause 500 to 1000

phrase warble
  3x slide C7 G7 60, trill G7 E7 150 3, slide G7 B6 70, pause 70
  note E7 110, note G7 110, slide C8 A7 180
  pause 480 to 1000

phrase rattle
  14x slide C8 F7 25, pause 25
  pause 60
  5x slide D7 G6 40, slide G6 B6 30, pause 55
  pause 420 to 1000

phrase farewell
  2x slide E7 B7 130, pause 60, slide G7 C7 170, pause 110
  trill A7 C8 640 16, slide A7 C7 260
  pause 300
