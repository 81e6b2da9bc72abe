ChargePeriodStart,ChargePeriodEnd,SubAccountId,ServiceName,ResourceId,Tags,BilledCost,BillingCurrency,ChargeCategory,ChargeFrequency,CommitmentDiscountId,CommitmentDiscountStatus,CommitmentDiscountQuantity
2026-12-01 00:00:00,2027-12-01 00:00:00,prod,savings-plans,NULL,NULL,87600,USD,Purchase,One-Time,compute-1y,NULL,NULL
2026-12-01 00:00:00,2027-01-01 00:00:00,prod,compute,cluster-1,"{""app"":""kubernetes""}",1500.25,USD,Usage,Usage-Based,compute-1y,Used,4464
2026-12-01 00:00:00,2027-01-01 00:00:00,prod,compute,indexer,"{""team"":""search""}",0,USD,Usage,Usage-Based,compute-1y,Used,1488
2026-12-01 00:00:00,2027-01-01 00:00:00,prod,savings-plans,NULL,NULL,0,USD,Usage,Usage-Based,compute-1y,Unused,1488
