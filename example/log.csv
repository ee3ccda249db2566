time,action
2027-01-05 09:00:00,open
2027-01-05 09:06:30,slow
2027-01-05 09:09:40,stop
2027-01-05 09:27:00,restart
2027-01-05 09:30:00,close
