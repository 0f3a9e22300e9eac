fn coat_of(thinnest: Int, thickest: Int) -> Survey {
  Survey {
    thinnest: gauge.Spot { face: 0, nanometers: thinnest },
    thickest: gauge.Spot { face: 1, nanometers: thickest },
  }
}

test "each try is judged once, when its thinnest spot gets to 10 microns" {
  var judge = Judge()
  expect judge.inspect(none) is none and judge.inspect(coat_of(9_999, 40_000)) is none
  expect judge.inspect(coat_of(10_000, 40_000)) == 25
  expect judge.inspect(coat_of(11_000, 41_000)) is none
  expect judge.inspect(coat_of(0, 0)) is none
  expect judge.inspect(coat_of(10_000, 20_000)) == 50
}

expect [14, 15, 35, 55].map(evenness => rank_for(evenness))
  == ["a lumpy keepsake", "apprentice work", "journeyman work", "a masterpiece"]
