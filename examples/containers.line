# A small line for mixed containers, in tonnes per hour.
feed infeed -> screen: PET 4, cans 1.5, glass 3, film 0.5

machine screen
  unders -> cullet:  glass 92%, PET 1%, cans 2%
  overs  -> eddy:    rest

machine eddy
  thrown -> metals:  cans 90%, PET 0.5%
  passed -> optical: rest

machine optical
  ejected -> bales:     PET 88%, film 10%, cans 3%
  passed  -> scavenger: rest

# This sends what looks valuable round again.
machine scavenger
  again  -> screen:  PET 3/4, cans 0.6, film 0.2
  reject -> residue: rest

bin bales wants PET
bin metals wants cans
bin cullet wants glass
bin residue
