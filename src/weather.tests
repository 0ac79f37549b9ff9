import random

fn Weather.has_long_spell(self) -> Bool {
  @years.chunks_by(year => year.season).any(spell => spell.size > 3)
}

test "every year has weather, of all three kinds, and no spell is long" (seed: u32) {
  var rng = random.new(seed)
  weather = Weather.invent(edit rng, 1701, 2000)
  expect weather.years.size == 300
  expect Season.all.all(season => weather.years.any(year => year.season == season))
  expect not weather.has_long_spell()
}

test "replacing a year leaves the others alone, and makes no long spell" (seed: u32) {
  var rng = random.new(seed)
  var weather = Weather.invent(edit rng, 1981, 2000)
  for replaced in 1981..=2000 {
    before = copy weather
    weather.replace(edit rng, replaced)
    expect not weather.has_long_spell()
    for year in 1981..=2000 {
      expect year == replaced or weather.growth_in(year) == before.growth_in(year)
    }
  }
}
