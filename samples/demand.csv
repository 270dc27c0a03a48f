time,kw
00:00,24
05:00,22
06:30,85
08:00,135
10:00,80
12:30,125
15:00,70
19:00,165
21:30,75
23:00,25
24:00,24
