name,lat,lon
Ambrose,40.45,-73.80
Gulf Stream,36.00,-60.00
Mid-Atlantic,35.00,-40.00
South of the Azores,36.00,-24.00
Off Finisterre,43.50,-11.00
Bishop Rock,49.75,-6.50
