{
  "attempts": 5,
  "streak": {
    "troubles": [
      {
        "attempt": 1,
        "model": "land",
        "time": 86400,
        "task": {
          "step": [
            86400,
            {
              "rain": "1800"
            },
            {
              "soil": "1850",
              "heat": "1.5"
            }
          ]
        },
        "cause": {
          "exited": 1
        }
      },
      {
        "attempt": 2,
        "model": "land",
        "time": 86400,
        "task": "restore",
        "cause": {
          "changed": [
            "heat",
            1.5,
            2.5
          ]
        }
      },
      {
        "attempt": 4,
        "model": "land",
        "time": 86400,
        "task": "restore",
        "cause": {
          "store_changed": [
            "soil",
            1850,
            1851
          ]
        }
      }
    ]
  }
}