{
  "title": "Branches",
  "old_fields": [
    {"name": "REGION", "width": 2, "is_key": true},
    {"name": "AGENCE", "width": 4, "is_key": true},
    {"name": "NOM", "width": 32},
    {"name": "NOM_AR", "width": 24},
    {"name": "OUVERTURE", "width": 6},
    {"name": "ETAT", "width": 1},
    {"name": "TEL", "width": 10},
    {"name": "TELEX", "width": 5}
  ],
  "new_fields": [
    {"name": "branch_id", "room": {"width": 5}, "role": "key", "source": "AGENCE",
     "chain": ["trim", "pad_zeros"]},
    {"name": "region", "room": {"width": 3}, "source": "REGION",
     "chain": [{"replace": {"codes": {
       "01": "TTA", "02": "ORI", "03": "FME", "04": "RSK", "05": "BMK",
       "06": "CAS", "07": "MSA", "08": "DTA", "09": "SMA"}}}]},
    {"name": "name", "room": {"width": 24}, "source": "NOM", "chain": ["trim", "shorten"]},
    {"name": "name_ar", "room": {"width": 31}, "role": "optional", "source": "NOM_AR",
     "chain": ["trim", "shorten"]},
    {"name": "opened_on", "room": {"width": 10}, "source": "OUVERTURE",
     "chain": [{"date": {"from": "DDMMYY", "to": "YYYY-MM-DD", "first_year": 1950}}]},
    {"name": "status", "room": {"width": 6}, "source": "ETAT",
     "chain": [{"replace": {"codes": {"A": "OPEN", "F": "CLOSED"}}}]},
    {"name": "phone", "room": {"width": 10}, "role": "optional", "source": "TEL", "chain": ["trim"]}
  ]
}
