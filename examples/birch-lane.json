{
  "title": "3 Birch Lane",
  "site": { "lowest_c": -13, "highest_c": 38, "panel_heating_c": 30 },
  "office": {
    "max_volts": 600,
    "min_volts": 200,
    "max_amps": 40,
    "safety_factors": { "current": 1.25, "equipment": 1.25 },
    "fuse_sizes": [10, 15, 20, 25, 30],
    "breaker_sizes": [20, 30, 40, 50, 60],
    "max_drop_percent": 2,
    "wire_sizes": {
      "12 AWG": { "amps": 30, "ohms_per_km": 6.5 },
      "10 AWG": { "amps": 40, "ohms_per_km": 4.07 }
    }
  },
  "panels": {
    "SR-330": {
      "voc_volts": 49.5,
      "vmp_volts": 41.2,
      "isc_amps": 9.4,
      "max_fuse_amps": 20,
      "voc_percent_per_c": -0.27,
      "vmp_percent_per_c": -0.35,
      "isc_percent_per_c": 0.05
    }
  },
  "groups": [
    {
      "name": "Garage",
      "chains": [
        {
          "panels": { "SR-330": 10 },
          "copies": 2,
          "wire": { "length_m": 40, "heat_factor": 0.82, "bundle_factor": 0.8 },
          "submitted": { "lowest_volts": 350, "wire_size": "12 AWG", "wire_amps": 20 }
        }
      ],
      "submitted": { "breaker_needed_amps": 30 }
    }
  ]
}
