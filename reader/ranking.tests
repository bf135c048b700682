import ./helpers { carton, digits_of, look_at }

const good_look = Misfits { ..look_at(carton, 10), common: 5 }

test "the rival differs in the slot where the choice was closest" {
  var misfits = good_look
  expect rank(misfits) == Ranking { digits: carton, misfit: 125, rival: 615 }
  misfits.symbols[8][Int(SymbolSet.right)][0] = 17
  expect rank(misfits) == Ranking { digits: carton, misfit: 125, rival: 132 }
}

test "a rival with another first digit counts as closer than it is" {
  // Swapping the sets of the third and fifth slots turns a first digit of 4 into a 5.
  var misfits = good_look
  misfits.symbols[2][Int(SymbolSet.left_mirrored)][7] = 11
  misfits.symbols[4][Int(SymbolSet.left)][7] = 12
  expect rank(misfits) == Ranking { digits: carton, misfit: 125, rival: 125 }
  misfits.symbols[4][Int(SymbolSet.left)][7] = 209
  expect rank(misfits) == Ranking { digits: carton, misfit: 125, rival: 225 }
}

test "a symbol from a set that no first digit allows is no rival" {
  var misfits = good_look
  misfits.symbols[0][Int(SymbolSet.left_mirrored)][3] = 0
  expect rank(misfits) == Ranking { digits: carton, misfit: 125, rival: 615 }
}

test "a reading isn't its own rival" {
  better = Ranking { digits: carton, misfit: 100, rival: 400 }
  worse = Ranking { digits: carton, misfit: 110, rival: 300 }
  expect merge(worse, better) == Ranking { digits: carton, misfit: 100, rival: 300 }
  expect merge(better, Ranking { ..worse, digits: digits_of("4006381338931") }).rival == 110
}
