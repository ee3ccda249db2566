time,speed
2027-01-05 09:00:00,22
2027-01-05 09:01:00,25
2027-01-05 09:02:00,31
2027-01-05 09:03:00,38
2027-01-05 09:04:00,42.5
2027-01-05 09:05:00,44
2027-01-05 09:06:00,47
2027-01-05 09:07:00,46
2027-01-05 09:08:00,51
2027-01-05 09:09:00,57
2027-01-05 09:10:00,61.5
2027-01-05 09:11:00,58
2027-01-05 09:12:00,49
2027-01-05 09:13:00,41
2027-01-05 09:14:00,33
2027-01-05 09:15:00,28
2027-01-05 09:16:00,26
2027-01-05 09:17:00,27
2027-01-05 09:18:00,34
2027-01-05 09:19:00,29
2027-01-05 09:20:00,25
2027-01-05 09:21:00,24
2027-01-05 09:22:00,
2027-01-05 09:23:00,
2027-01-05 09:24:00,22
2027-01-05 09:25:00,21
2027-01-05 09:26:00,20
2027-01-05 09:27:00,19
2027-01-05 09:28:00,21
2027-01-05 09:29:00,20
2027-01-05 09:30:00,18
