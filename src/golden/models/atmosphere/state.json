{"time":86400,"state":{"atmosphere":45.457639518340194}}