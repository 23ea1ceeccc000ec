Oslo orders 10 wardrobes and 5 beds, for today:
  level  part          required  from stock
      0  wardrobe            10           0  make 10
      0  bed                  5           0  make 5
      1  drawer              40          15  make 25
      2  screw bag           45           5  make 40
      2  panel               95           0  buy 95
      2  brass handle        50          20  buy 30
      3  screw              320         100  buy 220

The same order, from lots that are marked with their designs:
  level  part          required  from stock
      0  wardrobe            10           0  make 10
      0  bed                  5           0  make 5
      1  drawer              40          25  make 15
      2  screw bag           35           0  make 35
      2  panel               85           0  buy 85
      2  brass handle        30           0  buy 30
      3  screw              280         100  buy 180
  lot 0: take 0 x drawer, as it doesn't suit
  lot 1: take 25 x drawer
  lot 2: take 0 x wardrobe, as it doesn't suit
  lot 3: take 100 x screw

What zinc handles from 1 March would do to those lots:
  lot 0: 300 x drawer stranded, from 20270301
  lot 2: 5 x wardrobe stranded, from 20270301
  lot 2: its mark would have to be corrected

Products with a steel handle:
  wardrobe
  bed

Stranded by changing to zinc handles on 1 March:
  700 x steel handle, from 20270301

Osaka orders the same, for 1 March:
  level  part          required  from stock
      0  wardrobe            10           0  make 10
      0  bed                  5           0  make 5
      1  drawer              40          15  make 25
      2  screw bag           45           5  make 40
      2  panel               95           0  buy 95
      2  zinc handle         25           0  buy 25
      3  screw              320         100  buy 220

Osaka orders 200 wardrobes from the lots, half for February and half for March:
Shipment 0, on 20270201:
  level  part          required  from stock
      0  wardrobe           100           5  make 95
      1  drawer             285         285
      2  screw bag          190           0  make 190
      2  panel              475           0  buy 475
      3  screw             1520         100  buy 1420
  lot 0: take 285 x drawer
  lot 1: take 0 x drawer, as it doesn't suit
  lot 2: take 5 x wardrobe
  lot 3: take 100 x screw
Shipment 1, on 20270301:
  level  part          required  from stock
      0  wardrobe           100           0  make 100
      1  drawer             300           0  make 300
      2  screw bag          500           0  make 500
      2  panel              800           0  buy 800
      2  zinc handle        300           0  buy 300
      3  screw             4000           0  buy 4000
  lot 0: take 0 x drawer, as it doesn't suit
  lot 1: take 0 x drawer, as it doesn't suit
  lot 2: take 0 x wardrobe, as it doesn't suit
  lot 3: take 0 x screw
