1000
