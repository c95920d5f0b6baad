{
  "Pallet": {"Length": 1200, "Width": 800, "MaxHeight": 1200, "MaxWeight": 500000},
  "Lines": [
    {"Name": "tinned beans", "Quantity": 6, "Stop": 3, "Length": 400, "Width": 400, "Height": 250, "Weight": 18000, "CrushLimit": 150000},
    {"Name": "olive oil", "Quantity": 4, "Stop": 2, "Length": 400, "Width": 300, "Height": 350, "Weight": 12000, "CrushLimit": 40000, "MustStayUpright": true},
    {"Name": "paper towels", "Quantity": 2, "Stop": 2, "Length": 600, "Width": 400, "Height": 350, "Weight": 4000, "CrushLimit": 15000},
    {"Name": "eggs", "Quantity": 3, "Stop": 1, "Length": 600, "Width": 300, "Height": 300, "Weight": 11000, "CrushLimit": 0, "MustStayUpright": true},
    {"Name": "awning", "Quantity": 1, "Stop": 1, "Length": 2400, "Width": 200, "Height": 200, "Weight": 15000, "CrushLimit": 20000}
  ]
}
