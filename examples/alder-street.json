{
  "title": "14 Alder Street",
  "site": { "lowest_c": -13, "highest_c": 38, "panel_heating_c": 30 },
  "office": {
    "max_volts": 600,
    "min_volts": 200,
    "max_amps": 40,
    "safety_factors": { "current": 1.25, "equipment": 1.25 },
    "fuse_sizes": [10, 15, 20, 25, 30],
    "breaker_sizes": [20, 30, 40, 50, 60]
  },
  "panels": {
    "SR-400": {
      "voc_volts": 49.5,
      "vmp_volts": 41.2,
      "isc_amps": 11.4,
      "max_fuse_amps": 20,
      "voc_percent_per_c": -0.27,
      "vmp_percent_per_c": -0.35,
      "isc_percent_per_c": 0.05
    }
  },
  "groups": [
    {
      "name": "South roof",
      "chains": [
        {
          "panels": { "SR-400": 11 },
          "copies": 2,
          "submitted": { "highest_volts": 599.5, "lowest_volts": 385, "fuse_size": 20 }
        }
      ],
      "submitted": { "amps": 29.12, "breaker_size": 40 }
    }
  ]
}
