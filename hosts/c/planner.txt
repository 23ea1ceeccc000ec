Oslo orders 10 wardrobes and 5 beds, for today:
  level  part          required  from stock
      0  wardrobe            10           0  make 10
      0  bed                  5           0  make 5
      1  drawer              40          15  make 25
      2  screw bag           45           5  make 40
      2  panel               95           0  buy 95
      2  brass handle        50          20  buy 30
      3  screw              320         100  buy 220

Products with a steel handle:
  wardrobe
  bed

Stranded by changing to zinc handles on 1 March:
  700 x steel handle, from 20270301

Osaka orders the same, for 1 March:
  level  part          required  from stock
      0  wardrobe            10           0  make 10
      0  bed                  5           0  make 5
      1  drawer              40          15  make 25
      2  screw bag           45           5  make 40
      2  panel               95           0  buy 95
      2  zinc handle         25           0  buy 25
      3  screw              320         100  buy 220
