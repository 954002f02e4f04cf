{
  "sheets": {
    "night 1": {
      "game": {
        "puzzle": { "hand": ["cat", "fox", "bear"], "seating": ["fox"], "par": 1 },
        "rounds": [{ "plates": ["egg", "salmon"], "returned": ["egg", null] }],
        "outcome": "solved"
      },
      "guess": { "seats": ["fox"], "cursor": 0, "crossed_out": [] }
    },
    "night 2": {
      "game": {
        "puzzle": { "hand": ["cat", "fox", "owl"], "seating": ["cat", "owl"], "par": 2 },
        "rounds": [],
        "outcome": "given_up"
      },
      "guess": { "seats": [null, null], "cursor": 0, "crossed_out": [] }
    },
    "night 3": {
      "game": {
        "puzzle": {
          "hand": ["cat", "fox", "bear", "frog", "panda"],
          "seating": ["frog", "panda"],
          "par": 2
        },
        "rounds": [
          { "plates": ["cucumber", "cucumber", "egg", "salmon"], "returned": [null, null, "egg", "salmon"] }
        ],
        "outcome": "playing"
      },
      "guess": { "seats": [null, null], "cursor": 0, "crossed_out": [] }
    }
  }
}
