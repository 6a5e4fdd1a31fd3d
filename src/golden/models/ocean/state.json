{"time":86400,"state":{"ocean":[29.035739529854112,0]}}