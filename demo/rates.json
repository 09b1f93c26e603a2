{
  "vehicles": [
    {"name": "city bike", "max_kg": 15, "max_litres": 60, "call_out": 4.00, "per_km": 1.20, "per_ferry": 2.00},
    {"name": "bakfiets", "max_kg": 80, "max_litres": 300, "call_out": 7.00, "per_km": 1.60, "per_ferry": 2.50},
    {"name": "city bike + trailer", "max_kg": 60, "max_litres": 450, "call_out": 9.00, "per_km": 1.45, "per_ferry": 4.00},
    {"name": "bakfiets + trailer", "max_kg": 200, "max_litres": 1500, "call_out": 14.00, "per_km": 2.20, "per_ferry": 5.00}
  ],
  "doorstep": {"stop_fee": 2.50, "per_floor": 0.75, "per_wait_minute": 0.50, "free_wait_minutes": 5},
  "urgencies": {
    "express": {"percent": 25},
    "rush": {"percent": 50, "euros": 5.00}
  },
  "rider_percent": 70
}
