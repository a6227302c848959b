{
  "citation": "1990, c. 1",
  "title": {"english": "Shipping Act", "french": "Loi sur la marine marchande"},
  "provisions": [
    {"number": "1", "english": "“vessel” means any floating craft.", "french": "« bâtiment » Tout engin flottant."},
    {"number": "2", "english": "No vessel may block a waterway.", "french": "Nul bâtiment ne peut obstruer un cours d’eau."},
    {"number": "3", "english": "The waterway is public.", "french": "Le cours d’eau est public."}
  ],
  "terms": [
    {"english": "vessel", "french": "bâtiment", "defined": true},
    {"english": "waterway", "french": "cours d'eau", "defined": false}
  ]
}
