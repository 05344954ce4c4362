time,lat,lon
2027-01-10T00:00Z,42.0,-52.0
2027-01-11T12:00Z,42.0,-42.0
2027-01-12T12:00Z,39.5,-36.0
