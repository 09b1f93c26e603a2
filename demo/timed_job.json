{
  "start": "09:00",
  "parcels": {"cheese": {"kg": 45, "litres": 60}},
  "stops": [
    {"place": "Westerstraat 40", "pick_up": ["cheese"]},
    {"place": "Singel 600", "drop_off": ["cheese"], "not_before": "09:30", "not_after": "10:00"}
  ]
}
