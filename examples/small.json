{
  "passenger_kg": 100,
  "variants": [{
    "name": "Model A",
    "empty_kg": 40000, "max_zero_fuel_kg": 60000, "max_landing_kg": 64000, "max_takeoff_kg": 72000,
    "tank_kg": 20000, "seats": 180, "cruise_kt": 440,
    "reserves": {"minutes": 45},
    "burn": [{"weight_kg": 40000, "kg_per_hour": 1700}, {"weight_kg": 72000, "kg_per_hour": 2400}]
  }],
  "routes": [
    {"name": "Dublin – Málaga", "distance_nm": 1010, "passengers": 160},
    {"name": "Dublin – Boston", "distance_nm": 2600, "headwind_kt": 60},
    {"name": "Dublin – Los Angeles", "distance_nm": 4500}
  ]
}
