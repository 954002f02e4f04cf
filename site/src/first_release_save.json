{
  "sheets": {
    "night 1": {
      "game": {
        "puzzle": { "hand": ["cat", "fox", "bear"], "seating": ["fox"], "par": 1 },
        "rounds": [{ "plates": ["salmon"], "returned": ["salmon"], "refutes": ["cat"] }],
        "outcome": "solved"
      },
      "guess": { "seats": ["fox"], "cursor": 0, "crossed_out": [] }
    },
    "three 1": {
      "game": {
        "puzzle": {
          "hand": ["cat", "owl", "frog", "panda", "dog", "monkey"],
          "seating": ["panda", "monkey", "owl"],
          "par": 3
        },
        "rounds": [
          { "plates": ["egg", "egg", "salmon", "cucumber"], "returned": ["egg", null, null, "cucumber"] }
        ],
        "outcome": "playing"
      },
      "guess": { "seats": ["panda", null, null], "cursor": 1, "crossed_out": ["frog"] }
    }
  }
}
