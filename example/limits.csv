window,min_rest
24h,10h
7d,77h
