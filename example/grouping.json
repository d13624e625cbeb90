{
  "groups": [
    {"name": "samples", "points": 0, "limits": {"n": 10}, "tests": ["sample-1", "sample-2"]},
    {
      "name": "small", "points": 20, "limits": {"n": 100, "q": 100}, "includes": ["samples"],
      "tests": ["single", "random-s1", "random-s2"]
    },
    {
      "name": "medium", "points": 30, "limits": {"n": 5000, "q": 5000}, "includes": ["small"],
      "tests": ["random-m", "zigzag-m", "heavy-m"]
    },
    {
      "name": "full", "points": 50, "limits": {"n": 200000, "q": 200000}, "includes": ["medium"],
      "tests": ["random-l1", "random-l2", "heavy-l", "zigzag-l"]
    }
  ],
  "unused": ["zigzag-s", "wide-l"],
  "pinned": ["sample-1", "sample-2"],
  "intended": {
    "model.cpp": 100, "sqrt.cpp": 50, "quadratic.cpp": 50,
    "brute.py": 20, "overflow.cpp": 20, "greedy.cpp": 0
  }
}
