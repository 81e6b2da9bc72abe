start,end,account,service,resource,tags,cost,kind,commitment,covered_units
2026-12-01,2027-12-01,prod,savings-plans,,,87600,prepayment,compute-1y,
2026-12-01,2027-01-01,prod,compute,cluster-1,app=kubernetes,1500.25,usage,compute-1y,4464
2026-12-01,2027-01-01,prod,compute,indexer,team=search,0,usage,compute-1y,1488
2026-12-01,2027-01-01,prod,storage,log-store,app=logging,2400.1049,usage,,
2026-12-01,2027-01-01,prod,database,orders,team=checkout;env=live,5210.8033,usage,,
2026-12-01,2027-01-01,lab,compute,gpu-1,,3100,usage,,
2026-12-01,2027-01-01,lab,compute,gpu-2,team=search,820.40,usage,,
2026-12-01,2027-01-01,prod,support,,,300,usage,,
