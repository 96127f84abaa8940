start,end,event
2027-03-01 09:00,2027-03-01 10:30,mooring
2027-03-03 02:00,2027-03-03 03:00,clock change
2027-03-04 10:00,2027-03-04 11:00,fire drill
2027-03-06 02:00,2027-03-06 01:00,clock change
2027-03-06 01:30(1),2027-03-06 03:00,mooring
