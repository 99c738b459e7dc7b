{
  "guests": [
    {"name": "Family and friends", "adults": 38, "children": 11},
    {"name": "The Raos", "adults": 4, "children": 2, "needs": ["vegetarian"]},
    {"name": "Aunt June", "adults": 1, "needs": ["gluten-free"]},
    {"name": "Theo", "adults": 1, "needs": ["vegan", "nut-free"]}
  ],
  "menu": [
    {"name": "Squash soup", "course": "starter", "serves": 20, "price": 60, "is_hot": true,
     "suits": ["vegan", "gluten-free", "nut-free"]},
    {"name": "Roast turkey", "course": "main", "serves": 15, "price": 165, "is_hot": true,
     "suits": ["gluten-free", "nut-free"]},
    {"name": "Chestnut Wellington", "course": "main", "serves": 12, "price": 120, "is_hot": true,
     "suits": ["vegan"]},
    {"name": "Mashed potatoes", "course": "side", "serves": 20, "price": 48, "is_hot": true,
     "suits": ["vegetarian", "gluten-free", "nut-free"]},
    {"name": "Green beans", "course": "side", "serves": 20, "price": 42.50,
     "suits": ["vegan", "gluten-free", "nut-free"]},
    {"name": "Pumpkin pie", "course": "dessert", "serves": 8, "price": 28,
     "suits": ["vegetarian", "nut-free"]}
  ],
  "appetites": {"side": 2},
  "rates": {
    "food_minimum": 1500,
    "delivery": 75,
    "service_percent": 18,
    "tax_percent": 8.875,
    "staff": {"guests_per_server": 25, "minimum_servers": 2, "hours": 5, "hourly_rate": 32},
    "rentals": [
      {"name": "Place setting", "price": 4.25, "per": "guest"},
      {"name": "Table", "price": 14, "per": "guest", "covers": 8},
      {"name": "Chafing dish", "price": 9, "per": "hot_tray", "covers": 2}
    ]
  }
}
