{
  "date": "2027-01-08",
  "contested_limit": 1,
  "sellers": [
    {"id": "attic", "postage": {"first_book": 4.00, "each_further": 1.00}},
    {"id": "barn", "postage": {"first_book": 3.50, "each_further": 0.50}}
  ],
  "buyers": [
    {"id": "ann", "monthly_budget": 200.00},
    {"id": "bo", "monthly_budget": 80.00, "spent": {"2026-12": 80.00, "2027-01": 20.00}},
    {"id": "cy", "monthly_budget": 50.00}
  ],
  "listings": [
    {"id": "L1", "seller": "attic", "edition": "emma-1896", "condition": "very_good", "price": 40.00},
    {"id": "L2", "seller": "attic", "edition": "kim-1901", "condition": "good", "price": 25.00},
    {"id": "L3", "seller": "barn", "edition": "nana-1922", "condition": "good", "price": 8.00},
    {"id": "L4", "seller": "barn", "edition": "ivanhoe-1904", "condition": "fine", "price": 12.00},
    {"id": "L5", "seller": "barn", "edition": "walden-1910", "condition": "fair", "price": 30.00}
  ],
  "requests": [
    {"id": "R1", "buyer": "ann", "placed": "2025-03-02", "editions": ["emma-1896", "emma-1906"], "lowest_condition": "good", "top_price": 60.00},
    {"id": "R2", "buyer": "ann", "placed": "2025-06-17", "editions": ["kim-1901"], "lowest_condition": "good", "top_price": 35.00},
    {"id": "R3", "buyer": "bo", "placed": "2026-01-09", "editions": ["emma-1896"], "lowest_condition": "fair", "top_price": 55.00},
    {"id": "R4", "buyer": "bo", "placed": "2026-02-11", "editions": ["kim-1901"], "lowest_condition": "good", "top_price": 30.00},
    {"id": "R5", "buyer": "cy", "placed": "2026-05-20", "editions": ["nana-1922"], "lowest_condition": "good", "top_price": 10.00},
    {"id": "R6", "buyer": "cy", "placed": "2026-08-01", "editions": ["ivanhoe-1904"], "lowest_condition": "good", "top_price": 14.00},
    {"id": "R7", "buyer": "bo", "placed": "2026-09-30", "editions": ["walden-1910"], "lowest_condition": "fair", "top_price": 40.00},
    {"id": "R8", "buyer": "ann", "placed": "2026-12-24", "editions": ["walden-1910"], "lowest_condition": "very_good", "top_price": 45.00}
  ]
}
