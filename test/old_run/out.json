{
  "length": "3d",
  "window": "1d",
  "checkpoint_every": "1d",
  "retries": 2,
  "models": [
    {
      "name": "sea",
      "command": [
        "sh",
        "sea.sh"
      ],
      "step": "1d",
      "min_step": "1h",
      "memory": "256M",
      "timeout": "5s",
      "outputs": [
        {
          "name": "volume",
          "kind": "store",
          "min": 0,
          "max": 1000000
        }
      ]
    },
    {
      "name": "sky",
      "command": [
        "sh",
        "sky.sh"
      ],
      "step": "1d",
      "min_step": "1h",
      "memory": "256M",
      "timeout": "5s",
      "outputs": [
        {
          "name": "rain",
          "kind": "water",
          "min": 0,
          "max": 1000000
        }
      ]
    },
    {
      "name": "land",
      "command": [
        "sh",
        "land.sh"
      ],
      "step": "1d",
      "min_step": "1h",
      "memory": "256M",
      "timeout": "5s",
      "outputs": [
        {
          "name": "soil",
          "kind": "store",
          "min": 0,
          "max": 1000000
        },
        {
          "name": "heat",
          "kind": "level",
          "min": -5,
          "max": 40
        }
      ]
    }
  ],
  "exchanges": [
    {
      "from": "sky",
      "field": "rain",
      "to": "land",
      "share": 3
    },
    {
      "from": "sky",
      "field": "rain",
      "to": "sea",
      "share": 1
    }
  ]
}
