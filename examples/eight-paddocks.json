{
  "stet_version": 2,
  "kinds": [
    {
      "number": 1,
      "name": "Boundary",
      "strands": 5,
      "longest_gap": 4.0,
      "roll_length": 400,
      "price_per_roll": 90.00,
      "price_per_line_post": 7.50
    },
    {
      "number": 2,
      "name": "Electric",
      "strands": 2,
      "longest_gap": 12.0,
      "roll_length": 1000,
      "price_per_roll": 65.50,
      "price_per_line_post": 3.20
    }
  ],
  "prices": {
    "braced_post": 28.00,
    "brace": 12.00,
    "bend_post": 15.00,
    "gate": 140.00
  },
  "ground": [],
  "troughs": [],
  "fences": [
    {
      "from": {
        "east": 20.0,
        "south": 20.0
      },
      "to": {
        "east": 120.0,
        "south": 20.0
      },
      "planned": "wire",
      "kind": "Boundary"
    },
    {
      "from": {
        "east": 120.0,
        "south": 20.0
      },
      "to": {
        "east": 220.0,
        "south": 20.0
      },
      "planned": "wire",
      "kind": "Boundary"
    },
    {
      "from": {
        "east": 220.0,
        "south": 20.0
      },
      "to": {
        "east": 320.0,
        "south": 20.0
      },
      "planned": "wire",
      "kind": "Boundary"
    },
    {
      "from": {
        "east": 320.0,
        "south": 20.0
      },
      "to": {
        "east": 420.0,
        "south": 20.0
      },
      "planned": "wire",
      "kind": "Boundary"
    },
    {
      "from": {
        "east": 20.0,
        "south": 170.0
      },
      "to": {
        "east": 120.0,
        "south": 170.0
      },
      "planned": "wire",
      "kind": "Electric"
    },
    {
      "from": {
        "east": 120.0,
        "south": 170.0
      },
      "to": {
        "east": 220.0,
        "south": 170.0
      },
      "planned": "wire",
      "kind": "Electric"
    },
    {
      "from": {
        "east": 220.0,
        "south": 170.0
      },
      "to": {
        "east": 320.0,
        "south": 170.0
      },
      "planned": "wire",
      "kind": "Electric"
    },
    {
      "from": {
        "east": 320.0,
        "south": 170.0
      },
      "to": {
        "east": 420.0,
        "south": 170.0
      },
      "planned": "wire",
      "kind": "Electric"
    },
    {
      "from": {
        "east": 20.0,
        "south": 320.0
      },
      "to": {
        "east": 120.0,
        "south": 320.0
      },
      "planned": "wire",
      "kind": "Boundary"
    },
    {
      "from": {
        "east": 120.0,
        "south": 320.0
      },
      "to": {
        "east": 220.0,
        "south": 320.0
      },
      "planned": "wire",
      "kind": "Boundary"
    },
    {
      "from": {
        "east": 220.0,
        "south": 320.0
      },
      "to": {
        "east": 320.0,
        "south": 320.0
      },
      "planned": "wire",
      "kind": "Boundary"
    },
    {
      "from": {
        "east": 320.0,
        "south": 320.0
      },
      "to": {
        "east": 420.0,
        "south": 320.0
      },
      "planned": "wire",
      "kind": "Boundary"
    },
    {
      "from": {
        "east": 20.0,
        "south": 20.0
      },
      "to": {
        "east": 20.0,
        "south": 170.0
      },
      "planned": "wire",
      "kind": "Boundary"
    },
    {
      "from": {
        "east": 20.0,
        "south": 170.0
      },
      "to": {
        "east": 20.0,
        "south": 320.0
      },
      "planned": "wire",
      "kind": "Boundary"
    },
    {
      "from": {
        "east": 120.0,
        "south": 20.0
      },
      "to": {
        "east": 120.0,
        "south": 170.0
      },
      "planned": "wire",
      "kind": "Electric"
    },
    {
      "from": {
        "east": 120.0,
        "south": 170.0
      },
      "to": {
        "east": 120.0,
        "south": 320.0
      },
      "planned": "wire",
      "kind": "Electric"
    },
    {
      "from": {
        "east": 220.0,
        "south": 20.0
      },
      "to": {
        "east": 220.0,
        "south": 170.0
      },
      "planned": "wire",
      "kind": "Electric"
    },
    {
      "from": {
        "east": 220.0,
        "south": 170.0
      },
      "to": {
        "east": 220.0,
        "south": 320.0
      },
      "planned": "wire",
      "kind": "Electric"
    },
    {
      "from": {
        "east": 320.0,
        "south": 20.0
      },
      "to": {
        "east": 320.0,
        "south": 170.0
      },
      "planned": "wire",
      "kind": "Electric"
    },
    {
      "from": {
        "east": 320.0,
        "south": 170.0
      },
      "to": {
        "east": 320.0,
        "south": 320.0
      },
      "planned": "wire",
      "kind": "Electric"
    },
    {
      "from": {
        "east": 420.0,
        "south": 20.0
      },
      "to": {
        "east": 420.0,
        "south": 170.0
      },
      "planned": "wire",
      "kind": "Boundary"
    },
    {
      "from": {
        "east": 420.0,
        "south": 170.0
      },
      "to": {
        "east": 420.0,
        "south": 320.0
      },
      "planned": "wire",
      "kind": "Boundary"
    }
  ]
}
