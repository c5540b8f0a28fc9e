{
  "tunnel": { "places": 10, "cart_load_kg": 300, "air_direction": "against_carts" },
  "fruit": {
    "start_moisture_percent": 45,
    "sizes": [
      { "name": "small", "diameter_mm": 24, "share_percent": 25 },
      { "name": "medium", "diameter_mm": 27, "share_percent": 50 },
      { "name": "large", "diameter_mm": 30, "share_percent": 25 }
    ]
  },
  "drying": {
    "diffusivity_m2_per_s": 8e-10,
    "measured_at_celsius": 60,
    "activation_kj_per_mol": 30,
    "heat_transfer_w_per_m2_k": 30,
    "oswin_a": 0.16,
    "oswin_b": 0.65
  },
  "air": { "flow_m3_per_hour": 18000, "reused_percent": 75 },
  "outside": { "celsius": 28, "relative_humidity_percent": 30, "pressure_kpa": 90.5 },
  "heat": { "air_celsius": 65, "efficiency_percent": 85, "fuel_unit": "m3", "kwh_per_fuel_unit": 9.6 },
  "limits": { "min_moisture_percent": 18, "max_moisture_percent": 25, "max_fruit_celsius": 68 },
  "intervals": { "from_minutes": 30, "to_minutes": 60, "step_minutes": 5 }
}
