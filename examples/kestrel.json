{
  "title": "Kestrel family on the proposed network",
  "passenger_kg": 100,
  "variants": [
    {
      "name": "K-200",
      "empty_kg": 38500,
      "max_zero_fuel_kg": 55500,
      "max_landing_kg": 59500,
      "max_takeoff_kg": 68500,
      "tank_kg": 17300,
      "seats": 144,
      "cruise_kt": 447,
      "taxi_kg": 200,
      "climb_kg": 800,
      "reserves": { "minutes": 30, "alternate_nm": 200, "trip_percent": 5 },
      "burn": [
        { "weight_kg": 38000, "kg_per_hour": 1520 },
        { "weight_kg": 55000, "kg_per_hour": 1850 },
        { "weight_kg": 69000, "kg_per_hour": 2230 }
      ],
      "takeoff_runway": [
        { "length_m": 1200, "weight_kg": 54000 },
        { "length_m": 1600, "weight_kg": 63000 },
        { "length_m": 2000, "weight_kg": 68500 }
      ],
      "landing_runway": [
        { "length_m": 1100, "weight_kg": 48000 },
        { "length_m": 1400, "weight_kg": 59500 }
      ]
    },
    {
      "name": "K-300",
      "empty_kg": 44000,
      "max_zero_fuel_kg": 66400,
      "max_landing_kg": 68700,
      "max_takeoff_kg": 79000,
      "tank_kg": 18900,
      "seats": 192,
      "cruise_kt": 450,
      "taxi_kg": 220,
      "climb_kg": 950,
      "reserves": { "minutes": 30, "alternate_nm": 200, "trip_percent": 5 },
      "burn": [
        { "weight_kg": 44000, "kg_per_hour": 1700 },
        { "weight_kg": 62000, "kg_per_hour": 2080 },
        { "weight_kg": 79000, "kg_per_hour": 2560 }
      ],
      "takeoff_runway": [
        { "length_m": 1300, "weight_kg": 60000 },
        { "length_m": 1800, "weight_kg": 71000 },
        { "length_m": 2400, "weight_kg": 79000 }
      ],
      "landing_runway": [
        { "length_m": 1200, "weight_kg": 55000 },
        { "length_m": 1600, "weight_kg": 68700 }
      ]
    },
    {
      "name": "K-300LR",
      "empty_kg": 45400,
      "max_zero_fuel_kg": 65600,
      "max_landing_kg": 70000,
      "max_takeoff_kg": 86000,
      "tank_kg": 25200,
      "seats": 172,
      "cruise_kt": 450,
      "taxi_kg": 220,
      "climb_kg": 1000,
      "reserves": { "minutes": 30, "alternate_nm": 200, "trip_percent": 5 },
      "burn": [
        { "weight_kg": 44000, "kg_per_hour": 1700 },
        { "weight_kg": 62000, "kg_per_hour": 2080 },
        { "weight_kg": 86000, "kg_per_hour": 2790 }
      ],
      "takeoff_runway": [
        { "length_m": 1300, "weight_kg": 61000 },
        { "length_m": 1800, "weight_kg": 73000 },
        { "length_m": 2700, "weight_kg": 86000 }
      ],
      "landing_runway": [
        { "length_m": 1200, "weight_kg": 55000 },
        { "length_m": 1650, "weight_kg": 70000 }
      ]
    }
  ],
  "routes": [
    { "name": "Dublin – Jersey", "distance_nm": 300, "arrival_runway_m": 1350 },
    { "name": "Dublin – Málaga", "distance_nm": 1010, "headwind_kt": 15, "passengers": 160 },
    { "name": "Southampton – Tenerife", "distance_nm": 1530, "headwind_kt": 30, "departure_runway_m": 1750 },
    { "name": "Boston – Dublin", "distance_nm": 2600, "headwind_kt": -45 },
    { "name": "Dublin – Boston", "distance_nm": 2600, "headwind_kt": 60 },
    { "name": "Dublin – Minneapolis", "distance_nm": 3240, "headwind_kt": 50, "passengers": 140 },
    { "name": "Dublin – Seattle", "distance_nm": 3940, "headwind_kt": 35, "passengers": 140 },
    { "name": "Dublin – Florence", "distance_nm": 900, "arrival_runway_m": 1500, "round_trip": true },
    {
      "name": "Belfast – Larnaca",
      "distance_nm": 2100,
      "passengers": 140,
      "round_trip": true,
      "departure_runway_m": 1830,
      "seasons": [
        { "name": "winter", "headwind_kt": -40, "return_headwind_kt": 55 },
        { "name": "summer", "headwind_kt": -15, "arrival_runway_m": 1700 }
      ]
    },
    {
      "name": "Dublin – Calgary",
      "distance_nm": 3560,
      "passengers": 170,
      "seasons": [
        { "name": "winter", "headwind_kt": 45, "passengers": 130 },
        { "name": "summer", "headwind_kt": 5 }
      ]
    }
  ]
}
