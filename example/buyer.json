{
  "formula": { "cmc": { "lightness": 2, "chroma": 1 } },
  "requirements": [
    {
      "lamp": "daylight",
      "from_master": { "approve": 0.8, "separate_rooms": 1.2 },
      "across_roll": { "approve": 0.5, "separate_rooms": 0.9 }
    },
    {
      "lamp": "halogen",
      "from_master": { "approve": 1.0, "separate_rooms": 1.5 },
      "across_roll": { "approve": 0.8 }
    },
    {
      "lamp": "showroom",
      "from_master": { "approve": 1.0, "separate_rooms": 1.5 },
      "across_roll": { "approve": 0.8 }
    }
  ]
}
