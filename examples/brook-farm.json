{
  "longest_gap": 6.0,
  "strands": 4,
  "ground": [
    "................~",
    "................~",
    "................~",
    "...............~~",
    "...............~",
    "...............~",
    "...............~",
    "...............~",
    "..............~~",
    "..............~",
    "..............~",
    ".............~~",
    ".............~",
    ".............~.....................######",
    "............~~.....................######",
    "............~......................######",
    "...........~~......................######",
    "...........~",
    "...........~",
    "..........~~",
    "..........~",
    "..........~",
    "..........~~",
    "...........~",
    "...........~",
    "...........~",
    "...........~~",
    "............~",
    "............~",
    "...........~~",
    "...........~",
    "..........~~",
    "..........~",
    ".........~~",
    ".........~",
    "........~~",
    "........~"
  ],
  "troughs": [
    {
      "east": 200.0,
      "south": 30.0
    }
  ],
  "fences": [
    {
      "from": {
        "east": 10.0,
        "south": 62.0
      },
      "to": {
        "east": 10.0,
        "south": 170.0
      },
      "planned": "wire",
      "standing": "wire"
    },
    {
      "from": {
        "east": 120.0,
        "south": 170.0
      },
      "to": {
        "east": 170.0,
        "south": 170.0
      },
      "planned": "wire",
      "standing": "wire"
    },
    {
      "from": {
        "east": 230.0,
        "south": 120.0
      },
      "to": {
        "east": 170.0,
        "south": 170.0
      },
      "planned": "wire",
      "standing": "wire"
    },
    {
      "from": {
        "east": 10.0,
        "south": 58.0
      },
      "to": {
        "east": 10.0,
        "south": 62.0
      },
      "planned": "gate",
      "standing": "gate"
    },
    {
      "from": {
        "east": 10.0,
        "south": 10.0
      },
      "to": {
        "east": 10.0,
        "south": 58.0
      },
      "planned": "wire",
      "standing": "wire"
    },
    {
      "from": {
        "east": 10.0,
        "south": 10.0
      },
      "to": {
        "east": 120.0,
        "south": 10.0
      },
      "planned": "wire",
      "standing": "wire"
    },
    {
      "from": {
        "east": 120.0,
        "south": 10.0
      },
      "to": {
        "east": 230.0,
        "south": 10.0
      },
      "planned": "wire",
      "standing": "wire"
    },
    {
      "from": {
        "east": 10.0,
        "south": 170.0
      },
      "to": {
        "east": 120.0,
        "south": 170.0
      },
      "planned": "wire",
      "standing": "wire"
    },
    {
      "from": {
        "east": 230.0,
        "south": 10.0
      },
      "to": {
        "east": 230.0,
        "south": 80.0
      },
      "planned": "wire",
      "standing": "wire"
    },
    {
      "from": {
        "east": 230.0,
        "south": 80.0
      },
      "to": {
        "east": 230.0,
        "south": 120.0
      },
      "planned": "wire",
      "standing": "wire"
    },
    {
      "from": {
        "east": 120.0,
        "south": 132.0
      },
      "to": {
        "east": 120.0,
        "south": 170.0
      },
      "planned": "wire"
    },
    {
      "from": {
        "east": 120.0,
        "south": 42.0
      },
      "to": {
        "east": 120.0,
        "south": 80.0
      },
      "planned": "wire"
    },
    {
      "from": {
        "east": 120.0,
        "south": 10.0
      },
      "to": {
        "east": 120.0,
        "south": 38.0
      },
      "planned": "wire"
    },
    {
      "from": {
        "east": 120.0,
        "south": 38.0
      },
      "to": {
        "east": 120.0,
        "south": 42.0
      },
      "planned": "gate"
    },
    {
      "from": {
        "east": 120.0,
        "south": 80.0
      },
      "to": {
        "east": 120.0,
        "south": 128.0
      },
      "planned": "wire"
    },
    {
      "from": {
        "east": 120.0,
        "south": 128.0
      },
      "to": {
        "east": 120.0,
        "south": 132.0
      },
      "planned": "gate"
    },
    {
      "from": {
        "east": 120.0,
        "south": 80.0
      },
      "to": {
        "east": 148.0,
        "south": 80.0
      },
      "planned": "wire"
    },
    {
      "from": {
        "east": 148.0,
        "south": 80.0
      },
      "to": {
        "east": 152.0,
        "south": 80.0
      },
      "planned": "gate"
    },
    {
      "from": {
        "east": 152.0,
        "south": 80.0
      },
      "to": {
        "east": 230.0,
        "south": 80.0
      },
      "planned": "wire"
    }
  ]
}
