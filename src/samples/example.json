{
  "entries": [
    {
      "shares": {
        "owner": "Ada",
        "count": 4000000
      }
    },
    {
      "shares": {
        "owner": "Ben",
        "count": 2760000
      }
    },
    {
      "grant": {
        "owner": "Chen",
        "options": 240000,
        "schedule": {
          "start": "2024-09-01",
          "months": 48,
          "cliff_months": 12
        }
      }
    },
    {
      "round": {
        "name": "Seed",
        "investor": "Acorn Fund",
        "date": "2025-03-01",
        "terms": {
          "valuation": 8000000.00,
          "investment": 2000000.00,
          "reserve": 10.00
        }
      }
    },
    {
      "grant": {
        "owner": "Dana",
        "options": 120000,
        "schedule": {
          "start": "2025-10-01",
          "months": 48,
          "cliff_months": 12
        }
      }
    },
    {
      "round": {
        "name": "Series A",
        "investor": "Birch Capital",
        "date": "2026-09-01",
        "terms": {
          "valuation": 24000000.00,
          "investment": 8000000.00,
          "reserve": 12.00
        }
      }
    },
    {
      "grant": {
        "owner": "Eli",
        "options": 60000,
        "schedule": {
          "start": "2026-11-01",
          "months": 48,
          "cliff_months": 12
        }
      }
    }
  ],
  "sale": {
    "price": 15000000.00,
    "date": "2027-01-08"
  }
}
