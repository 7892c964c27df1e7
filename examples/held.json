{
  "date": "2027-01-12",
  "contested_limit": 1,
  "sellers": [
    {"id": "attic", "postage": {"first_book": 6.00, "each_further": 2.00}, "hold_days": 14}
  ],
  "buyers": [
    {"id": "ann", "monthly_budget": 100.00, "spent": {"2027-01": 24.00}, "hold_days": 7},
    {"id": "bo", "monthly_budget": 100.00}
  ],
  "listings": [
    {"id": "L2", "seller": "attic", "edition": "kim-1901", "condition": "good", "price": 10.00}
  ],
  "requests": [
    {"id": "R2", "buyer": "ann", "placed": "2026-02-01", "editions": ["kim-1901"], "lowest_condition": "good", "top_price": 13.00},
    {"id": "R3", "buyer": "bo", "placed": "2026-03-01", "editions": ["kim-1901"], "lowest_condition": "good", "top_price": 20.00}
  ],
  "held": [
    {
      "buyer": "ann",
      "seller": "attic",
      "ships": "2027-01-15",
      "postage": {"first_book": 4.00, "each_further": 1.00},
      "books": [
        {
          "listing": {"id": "L1", "seller": "attic", "edition": "emma-1896", "condition": "good", "price": 20.00},
          "request": {"id": "R1", "buyer": "ann", "placed": "2026-01-01", "editions": ["emma-1896"], "lowest_condition": "good", "top_price": 30.00},
          "sold": "2027-01-08"
        }
      ]
    }
  ]
}
