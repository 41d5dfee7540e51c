probe,service,interval
paris,api,6h
tokyo,api,6h
