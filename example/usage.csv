platform,user,amount,note
kubernetes,checkout,500,core-hours
kubernetes,search,300,
kubernetes,logging,200,
logging,checkout,30,GB
logging,research,10,
logging,kubernetes,60,
