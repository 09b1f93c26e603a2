{
  "parcels": {
    "cheese": {"kg": 45, "litres": 60},
    "bread": {"kg": 6.5, "litres": 50},
    "tulips": {"kg": 8, "litres": 160},
    "coffee": {"kg": 30, "litres": 75}
  },
  "stops": [
    {"place": "Westerstraat 40", "pick_up": ["cheese", "bread"]},
    {"place": "Singel 600", "pick_up": ["tulips"], "wait_minutes": 12},
    {"place": "Albert Cuypstraat 12", "drop_off": ["cheese"], "pick_up": ["coffee"]},
    {"place": "NDSM-plein 28", "drop_off": ["bread", "tulips", "coffee"], "floors": 3}
  ],
  "urgency": "express",
  "discount": {"percent": 10}
}
