# Two panels: a cat under the moon, and the lightning that startles it.
page 640 900

group "Panel 1"
  mask rect 30 30 580 440
  tone "Night sky" black xx..../xx..../....../...xx./...xx./......
    area rect 0 0 640 400
  paint Moon
    black oval 396 66 148 148
    white oval 400 70 140 140
  tone "Moon shade" black x.../..../..x./....
    area oval 430 100 40 34
    area oval 480 150 30 26
  paint Roofs
    black polygon 0 400 90 350 190 400 420 400 520 320 640 400 640 480 0 480
  group Cat
    paint Body
      black oval 240 290 110 130
      black polygon 340 395 395 350 385 300 400 296 412 358 345 412
    paint Head
      black oval 245 225 95 85
      black polygon 248 260 250 200 285 232
      black polygon 337 260 335 200 300 232
    paint Eyes
      white oval 264 255 18 14
      white oval 303 255 18 14
  end
  paint "Balloon 1" lettering
    black oval 57 57 206 126
    black polygon 186 170 248 222 226 150
    white oval 60 60 200 120
    white polygon 190 168 240 211 222 150
  paint Quiet lettering
    black cells 91 103 7 xxx.x.x.x.xxx.xxx/x.x.x.x.x.x....x./x.x.x.x.x.xx...x./xxx.x.x.x.x....x./..x.xxx.x.xxx..x..x.x
end

group "Panel 2" isolated
  mask rect 30 490 580 380
  paint Background
    white rect 0 480 640 420
  tone Rain black x......./x......./x......./......../....x.../....x.../....x.../........
    area rect 0 480 640 420
  group "Startled cat"
    paint Head
      black oval 130 620 300 280
      black polygon 140 720 130 540 250 640
      black polygon 420 720 430 540 310 640
    paint Eyes
      white oval 180 700 80 90
      white oval 300 700 80 90
    paint Pupils
      black oval 214 715 12 60
      black oval 334 715 12 60
  end
  paint "Balloon 2" lettering
    black oval 417 517 166 126
    white oval 420 520 160 120
  paint Eek lettering
    black cells 448 560 8 xxx.xxx.x.x.x/x...x...x.x.x/xx..xx..xx..x/x...x...x.x../xxx.xxx.x.x.x
end

paint Sparks
  black polygon 500 760 590 730 510 775
  black polygon 490 800 595 815 495 815
invert Lightning
  area polygon 500 490 570 490 470 650 530 650 330 870 410 700 360 700
paint "Frame 1"
  black rect 26 26 588 448
  clear rect 30 30 580 440
paint "Frame 2"
  black rect 26 486 588 388
  clear rect 30 490 580 380
