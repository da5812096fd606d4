stores,from,until
region:Midlands,2027-01-06 01:00,2027-01-06 04:00
Exeter,2027-01-08 04:00,2027-01-08 07:00
