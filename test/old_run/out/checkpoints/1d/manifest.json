{
  "layout": [
    "window 1d",
    "model sea volume:store",
    "model sky rain:water",
    "model land heat:level soil:store",
    "exchange sky.rain land share 3",
    "exchange sky.rain sea share 1"
  ],
  "from": 0,
  "world": {
    "time": 86400,
    "levels": {
      "sea": {},
      "sky": {},
      "land": {
        "heat": 1.5
      }
    },
    "channels": {
      "sky.rain to sea": {
        "sent": "600",
        "received": "0",
        "parcels": [
          {
            "start": 86400,
            "end": 172800,
            "amount": 600,
            "left": 600
          }
        ]
      },
      "sky.rain to land": {
        "sent": "1800",
        "received": "1800",
        "parcels": []
      }
    },
    "stores": {
      "sea": {
        "volume": 1000
      },
      "land": {
        "soil": 1850
      }
    },
    "budgets": {
      "sea": {
        "opening": "1000",
        "received": "0",
        "gained": "0",
        "sent": "0",
        "lost": "0",
        "held": "1000",
        "balanced_at": 86400
      },
      "land": {
        "opening": "50",
        "received": "1800",
        "gained": "0",
        "sent": "0",
        "lost": "0",
        "held": "1850",
        "balanced_at": 86400
      }
    }
  },
  "digests": {
    "rows.csv": "271383f6e078371ec5a4394cf4aa0e4402f651b55d4fe790c5438772f4ac12cf",
    "models/sea/state": "83c02ac2d48c863dab2ccf6870455aadfc2cec073b8db269b517c879d76aa6d9",
    "models/sky/state": "7980bac79a483ade803c8b4e51a07b1f969abdbf531e389012311be721dd9994",
    "models/land/state": "896d4e3b16f3a97998c0b64684822cdc47576067cd34393572080a6e1b899deb"
  },
  "folders": [],
  "checksum": "7cc996949e829779eb2fc666e280f07dbd148af0aaa61e96a5ef506b7cc24f24"
}