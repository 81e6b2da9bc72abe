commitment,buyer,start,end,price,units_per_hour
compute-1y,kubernetes,2026-12-01,2027-12-01,87600,10
