ChargePeriodStart,ChargePeriodEnd,SubAccountId,ServiceName,ResourceId,Tags,BilledCost,BillingCurrency,ChargeCategory
2026-12-01T00:00Z,2027-01-01T00:00Z,prod,storage,log-store,"{""app"":""logging""}",2400.1049,USD,Usage
2026-12-01T00:00Z,2027-01-01T00:00Z,prod,database,orders,"{""team"":""checkout"",""env"":""live""}",5210.8033,USD,Usage
2026-12-01T00:00Z,2027-01-01T00:00Z,lab,compute,gpu-1,NULL,3100,USD,Usage
2026-12-01T00:00Z,2027-01-01T00:00Z,lab,compute,gpu-2,"{""team"":""search""}",820.40,USD,Usage
2026-12-01T00:00Z,2027-01-01T00:00Z,prod,support,NULL,NULL,300,USD,Purchase
