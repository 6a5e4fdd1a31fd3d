{
  "length": "122d",
  "window": "1d",
  "checkpoint_every": "10d",
  "retries": 3,
  "models": [
    {
      "name": "atmosphere",
      "command": ["{monsoon}", "toy", "atmosphere"],
      "step": "25m",
      "min_step": "1m",
      "memory": "256M",
      "timeout": "10s",
      "outputs": [
        { "name": "rain", "kind": "water", "min": 0, "max": 2e9 },
        { "name": "vapor", "kind": "level", "min": 0, "max": 90 }
      ]
    },
    {
      "name": "river",
      "command": ["{monsoon}", "toy", "river"],
      "step": "3h",
      "min_step": "10m",
      "memory": "256M",
      "timeout": "10s",
      "outputs": [
        { "name": "runoff", "kind": "water", "min": 0, "max": 1e9 },
        { "name": "storage", "kind": "store", "min": 0, "max": 2e11 }
      ]
    },
    {
      "name": "ocean",
      "command": ["{monsoon}", "toy", "ocean"],
      "step": "1d",
      "min_step": "1h",
      "memory": "256M",
      "timeout": "10s",
      "outputs": [
        { "name": "sea_temperature", "kind": "level", "min": 20, "max": 35 },
        { "name": "fresh_water", "kind": "store", "min": 0, "max": 1e15 }
      ]
    }
  ],
  "exchanges": [
    { "from": "atmosphere", "field": "rain", "to": "river" },
    { "from": "river", "field": "runoff", "to": "ocean" },
    { "from": "ocean", "field": "sea_temperature", "to": "atmosphere" }
  ]
}
