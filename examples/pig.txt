# Half a pig, with bacon and sausages.
purchase:
  unit = kg
  weight = 42.5
  cost = 178.50
cut carcass:
  leg = 10.2
  chops = 7.4
  belly = 6.0
  shoulder = 6.3
  trim = 6.8
  bone = 5.2
  drip = 0.4
cut belly:
  + cure = 0.2 at 6.45
  + smoking = 0 for 12.00
  bacon = 4.6
  trim = 0.4
  rind = 0.5
  drip = 0.7
grind trim:
  + rusk = 1.1 at 2.35
  + water = 1.3 for 0
  + seasoning = 0.25 for 3.10
  + casings = 0.15 for 9.80
  sausages = 9.7
  drip = 0.2
prices:
  bacon = 16.00
  chops = 12.50
  leg = 9.50
  shoulder = 8.00
  sausages = 11.00
  bone = discard
  rind = discard
