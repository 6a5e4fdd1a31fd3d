{"time":86400,"state":{"river":0}}