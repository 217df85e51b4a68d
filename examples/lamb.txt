# One lamb. Weights are in the purchase's unit, and prices are for one of that unit.
purchase:
  unit = kg
  weight = 22.4
  cost = 190.40

cut carcass:
  shoulder = 7.6
  middle = 7.1
  leg = 7.3
  drip = 0.25

cut shoulder:
  rolled shoulder = 4.7
  trim = 1.2
  bone = 1.65
  drip = 0.05

cut middle:
  rack = 1.9
  loin chops = 2.6
  trim = 1.4
  fat = 0.7
  gristle = 0.35

grind trim + fat:
  ground lamb = 3.2
  drip = 0.1

prices:
  rack = 38.00
  loin chops = 27.50
  leg = 16.00
  shoulder = 13.00  # Not used this time, since the shoulder was divided.
  rolled shoulder = 19.00
  ground lamb = 14.00
  bone = 2.00
  gristle = discard
