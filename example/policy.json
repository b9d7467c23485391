{
  "sites": ["london", "leeds", "vault"],
  "check_every_days": {"disk": 90, "lto6": 730, "lto9": 1095},
  "classes": {
    "master": {"copies": 3, "sites": 2, "required_sites": ["vault"]},
    "news": {"copies": 2, "sites": 2}
  }
}
