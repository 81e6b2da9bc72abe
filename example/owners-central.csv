rule,owner,account,service,resource,tags
checkout-tag,checkout,,,,team=checkout
search-tag,search,,,,team=search
lab-account,research,lab,,,
cluster,kubernetes,prod,,,app=kubernetes
log-store,logging,,,log-store,
support,central,,support,,
