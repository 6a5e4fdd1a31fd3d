{
  "layout": [
    "window 1d",
    "model ocean fresh_water:level sea_temperature:level",
    "model river runoff:water storage:level",
    "model atmosphere rain:water vapor:level",
    "exchange atmosphere.rain river",
    "exchange ocean.sea_temperature atmosphere",
    "exchange river.runoff ocean"
  ],
  "from": 0,
  "world": {
    "time": 86400,
    "levels": {
      "ocean": {
        "sea_temperature": 29.035739529854112,
        "fresh_water": 0
      },
      "river": {
        "storage": 0
      },
      "atmosphere": {
        "vapor": 45.457639518340194
      }
    },
    "channels": {
      "river.runoff": {
        "sent": "0",
        "received": "0",
        "parcels": [
          {
            "start": 86400,
            "end": 129600,
            "amount": 0,
            "left": 0
          },
          {
            "start": 129600,
            "end": 172800,
            "amount": 0,
            "left": 0
          }
        ]
      },
      "atmosphere.rain": {
        "sent": "1314496219",
        "received": "0",
        "parcels": [
          {
            "start": 86400,
            "end": 129600,
            "amount": 528142551,
            "left": 528142551
          },
          {
            "start": 129600,
            "end": 172800,
            "amount": 786353668,
            "left": 786353668
          }
        ]
      }
    }
  },
  "digests": {
    "rows.csv": "9a864204ad3bbd58bd2ef80ed552ef698b3071abb2ef058e6501f635d5db7987",
    "models/ocean/state.json": "efdd01aa5d94bac2a81d6e48d9b0a5441e9f938daa06fd73d998fa8adf5967c5",
    "models/river/state.json": "2e90d5e5fa999a19ebed0bd6d2590a646f27f761a7a5524f51b00b3c458563d1",
    "models/atmosphere/state.json": "b9502137b5b3221d1fa86d46379c0e79b6e7291e540f127cab44466f8dcdacd6"
  },
  "checksum": "593f5dcbeaf1b9f3b5b70548ed614c30b9c5154223723570d5d745f05dac5bfa"
}