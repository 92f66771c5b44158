{
  "total_income": 88250.50,
  "allowances": [
    {
      "name": "personal",
      "amount": 4000.00,
      "allowed": 1937.37
    }
  ],
  "total_allowances": 1937.37,
  "expenses": [
    {
      "name": "medical",
      "spent": 9000.00,
      "allowed": 2381.21
    },
    {
      "name": "local tax",
      "spent": 12400.00,
      "allowed": 10000.00
    },
    {
      "name": "charity",
      "spent": 4200.00,
      "allowed": 4200.00
    }
  ],
  "standard": {
    "deduction": 15000.00,
    "taxable": 71313.13,
    "layers": [
      {
        "kind": "wages",
        "income": 72000.00,
        "from": 0.00,
        "to": 55062.63,
        "slices": [
          {
            "from": 0.00,
            "to": 12000.00,
            "percent": 10.0000,
            "tax": 1200.00
          },
          {
            "from": 12000.00,
            "to": 48000.00,
            "percent": 12.0000,
            "tax": 4320.00
          },
          {
            "from": 48000.00,
            "to": 55062.63,
            "percent": 22.0000,
            "tax": 1553.78
          }
        ]
      },
      {
        "kind": "other",
        "income": 0.00,
        "from": 55062.63,
        "to": 55062.63,
        "slices": []
      },
      {
        "kind": "interest",
        "income": 1250.50,
        "from": 55062.63,
        "to": 56313.13,
        "slices": [
          {
            "from": 55062.63,
            "to": 56313.13,
            "percent": 22.0000,
            "tax": 275.11
          }
        ]
      },
      {
        "kind": "dividends",
        "income": 0.00,
        "from": 56313.13,
        "to": 56313.13,
        "slices": []
      },
      {
        "kind": "gains",
        "income": 15000.00,
        "from": 56313.13,
        "to": 71313.13,
        "slices": [
          {
            "from": 56313.13,
            "to": 60000.00,
            "percent": 0.0000,
            "tax": 0.00
          },
          {
            "from": 60000.00,
            "to": 71313.13,
            "percent": 15.0000,
            "tax": 1696.97
          }
        ]
      }
    ],
    "tax": 9045.86
  },
  "itemized": {
    "deduction": 16581.21,
    "taxable": 69731.92,
    "layers": [
      {
        "kind": "wages",
        "income": 72000.00,
        "from": 0.00,
        "to": 53481.42,
        "slices": [
          {
            "from": 0.00,
            "to": 12000.00,
            "percent": 10.0000,
            "tax": 1200.00
          },
          {
            "from": 12000.00,
            "to": 48000.00,
            "percent": 12.0000,
            "tax": 4320.00
          },
          {
            "from": 48000.00,
            "to": 53481.42,
            "percent": 22.0000,
            "tax": 1205.91
          }
        ]
      },
      {
        "kind": "other",
        "income": 0.00,
        "from": 53481.42,
        "to": 53481.42,
        "slices": []
      },
      {
        "kind": "interest",
        "income": 1250.50,
        "from": 53481.42,
        "to": 54731.92,
        "slices": [
          {
            "from": 53481.42,
            "to": 54731.92,
            "percent": 22.0000,
            "tax": 275.11
          }
        ]
      },
      {
        "kind": "dividends",
        "income": 0.00,
        "from": 54731.92,
        "to": 54731.92,
        "slices": []
      },
      {
        "kind": "gains",
        "income": 15000.00,
        "from": 54731.92,
        "to": 69731.92,
        "slices": [
          {
            "from": 54731.92,
            "to": 60000.00,
            "percent": 0.0000,
            "tax": 0.00
          },
          {
            "from": 60000.00,
            "to": 69731.92,
            "percent": 15.0000,
            "tax": 1459.79
          }
        ]
      }
    ],
    "tax": 8460.81
  },
  "method": "itemized",
  "is_forced": false,
  "tax": 8460.81,
  "credits": [
    {
      "name": "education",
      "kind": "expiring",
      "available": 1500.00,
      "used": 1500.00,
      "unused": 0.00
    },
    {
      "name": "solar",
      "kind": "nonrefundable",
      "available": 7800.00,
      "used": 6960.81,
      "unused": 839.19
    },
    {
      "name": "child",
      "kind": "refundable",
      "available": 1000.00,
      "used": 0.00,
      "unused": 1000.00
    }
  ],
  "settlement": {
    "tax_after_credits": 0.00,
    "credits_paid_out": 1000.00,
    "paid": 2500.00,
    "owed": 0.00,
    "refund": 3500.00,
    "carry_forward": {
      "solar": 839.19
    }
  }
}
