{
  "vehicles": [
    {"name": "city bike", "max_kg": 15, "max_litres": 60, "call_out": 4.00, "per_km": 1.20, "per_ferry": 2.00, "km_per_hour": 16},
    {"name": "bakfiets", "max_kg": 80, "max_litres": 300, "call_out": 7.00, "per_km": 1.60, "per_ferry": 2.50, "km_per_hour": 20},
    {"name": "city bike + trailer", "max_kg": 60, "max_litres": 450, "call_out": 9.00, "per_km": 1.45, "per_ferry": 4.00, "km_per_hour": 12},
    {"name": "bakfiets + trailer", "max_kg": 200, "max_litres": 1500, "call_out": 14.00, "per_km": 2.20, "per_ferry": 5.00, "km_per_hour": 14}
  ],
  "doorstep": {"stop_fee": 2.50, "per_floor": 0.75, "per_wait_minute": 0.50, "free_wait_minutes": 5},
  "minutes": {"per_stop": 4, "per_floor": 1, "per_ferry": 12},
  "urgencies": {
    "express": {"percent": 25},
    "rush": {"percent": 50, "euros": 5.00, "within_minutes": 45}
  },
  "rider_percent": 70
}
