{
  "tolerances": { "focus": 8, "lopsidedness": 3 },
  "rotation_step": 30,
  "trays": [
    { "name": "front", "kind": "element", "sort_by": "power",
      "sensitivity": { "power": 6.0, "thickness": -0.20, "index": -21000, "wedge": 4.0 } },
    { "name": "gap1", "kind": "spacer", "sensitivity": { "thickness": -0.9 } },
    { "name": "middle", "kind": "element", "sort_by": "power",
      "sensitivity": { "power": -7.5, "thickness": 0.15, "index": 26000, "wedge": 5.0 } },
    { "name": "gap2", "kind": "spacer", "sensitivity": { "thickness": 0.6 } },
    { "name": "rear", "kind": "element", "sort_by": "power",
      "sensitivity": { "power": 4.5, "thickness": -0.10, "index": -15000, "wedge": 3.0 } },
    { "name": "shim", "kind": "shim", "sensitivity": { "thickness": -1.0 } }
  ]
}
