time,string,event
2027-01-02 06:00,C1,set
2027-01-02 06:30,D2,set
2027-01-03 07:00,A1,set
2027-01-04 05:45,B1,set
2027-01-04 06:20,B2,set
2027-01-04 08:10,C2,set
2027-01-05 06:00,C1,haul
2027-01-05 06:40,C1,set
2027-01-05 09:00,D2,haul
2027-01-06 07:15,A2,set
2027-01-06 07:15,D1,set
