Lift open:  2027-01-05 09:00:00 to 2027-01-05 09:30:00
Readings:   29, with a peak of 61.5 at 2027-01-05 09:10:00
Speeds:     slow at 40, stop at 55, calm up to 30
Times:      1m to react, a reading every 1m, a wait of 5m

LATE SLOWDOWN  2027-01-05 09:04:00
  The wind read 42.5, so the lift had to be slowed or stopped by 2027-01-05 09:05:00.
  That was done at 2027-01-05 09:06:30, 1m30s late.
  Readings of 40 or more:
    2027-01-05 09:04:00   42.5  (line 6)
    2027-01-05 09:05:00     44  (line 7)
    2027-01-05 09:06:00     47  (line 8)

GAP  2027-01-05 09:21:00
  No readings for 3m, until 2027-01-05 09:24:00. The wind in that time is unknown.

EARLY RESTART  2027-01-05 09:27:00
  The lift had been stopped since 2027-01-05 09:09:40, and this reading called for a stop:
    2027-01-05 09:11:00     58  (line 13)
  The wind had been calm for 3m, which is 2m short of the wait.
  The wait last started over with the missing reading due at 2027-01-05 09:22:00.
  Readings up to the restart:
    2027-01-05 09:21:00     24  (line 23)
    2027-01-05 09:24:00     22  (line 26)
    2027-01-05 09:25:00     21  (line 27)
    2027-01-05 09:26:00     20  (line 28)
    2027-01-05 09:27:00     19  (line 29)

Late slowdowns:    1
Missed slowdowns:  0
Late stops:        0
Missed stops:      0
Early restarts:    1
Early speed-ups:   0
Gaps in readings:  1
