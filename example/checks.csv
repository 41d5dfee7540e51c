probe,service,interval
paris,api,1m
tokyo,api,2m
ohio,api,5m
paris,web,2m
tokyo,web,2m
