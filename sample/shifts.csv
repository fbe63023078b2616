start,end,staff
03:30,11:30,30
05:00,09:00,66
05:50,07:50,39
