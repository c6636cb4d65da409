{
  "name": "week-3",
  "exercises": [
    {
      "number": 1,
      "question": "Does the fertilizer make seedlings grow taller (cm)?",
      "resamples": 9999,
      "design": {
        "type": "permutation",
        "first": { "name": "fertilized", "size": 6, "mean": 23.5, "sd": 3 },
        "second": { "name": "control", "size": 5, "mean": 21, "sd": 3 },
        "alternative": "greater"
      }
    },
    {
      "number": 2,
      "question": "Estimate the mean commute (minutes).",
      "resamples": 9999,
      "design": {
        "type": "bootstrap",
        "sample": { "name": "commutes", "size": 8, "mean": 32, "sd": 5.5 },
        "confidence": 95
      }
    }
  ]
}
