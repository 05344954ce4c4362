name,lat,lon
Ambrose,40.45,-73.80
Nantucket,40.30,-69.00
Grand Banks,42.00,-50.00
Bishop Rock,49.75,-6.50
