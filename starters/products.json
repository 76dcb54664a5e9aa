{
  "title": "Products",
  "old_fields": [
    {"name": "CODE", "width": 8, "is_key": true},
    {"name": "LIBELLE", "width": 34},
    {"name": "FAMILLE", "width": 2},
    {"name": "DEVISE", "width": 3},
    {"name": "TAUX", "width": 6},
    {"name": "PLAFOND", "width": 11},
    {"name": "LANCEMENT", "width": 8}
  ],
  "new_fields": [
    {"name": "product_id", "room": {"width": 6}, "role": "key", "source": "CODE",
     "chain": ["trim", "capitals", "shorten"]},
    {"name": "label", "room": {"width": 26, "unit": "chars"}, "source": "LIBELLE",
     "chain": ["trim", "remove_accents", "shorten"]},
    {"name": "family", "room": {"width": 8}, "source": "FAMILLE",
     "chain": [{"replace": {"codes": {
       "CC": "CURRENT", "EP": "SAVINGS", "DT": "SAVINGS", "CR": "LOAN", "CB": "CARD"}}}]},
    {"name": "currency", "room": {"width": 3}, "source": "DEVISE",
     "chain": [{"replace": {"codes": {"504": "MAD", "978": "EUR", "840": "USD"}}}]},
    {"name": "rate", "room": {"width": 5}, "role": "optional", "source": "TAUX",
     "chain": [{"amount": {"old_places": 4, "new_places": 2}}]},
    {"name": "ceiling", "room": {"width": 10}, "role": "optional", "source": "PLAFOND",
     "chain": [{"amount": {"old_places": 2, "new_places": 2}}]},
    {"name": "launched_on", "room": {"width": 10}, "source": "LANCEMENT",
     "chain": [{"date": {"from": "YYYYMMDD", "to": "YYYY-MM-DD"}}]}
  ]
}
