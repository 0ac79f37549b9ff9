// The invented wet and dry years, which every tree in a puzzle shares.
import random { Rng }
import ./chain { Year }

// A longer run of the same weather makes a flat stretch, with nothing to match by.
const longest_spell = 3

// How much a tree grows in such a year, as a percentage of the most that it could. The gaps between
// the ranges keep the three kinds of ring easy to tell apart.
pub table Season | least_growth: Int | most_growth: Int {
  dry            | 20                | 30
  ordinary       | 55                | 62
  wet            | 92                | 98
}

// Wet and dry years are the ones that show up a wrong alignment, so they're the commonest.
const season_odds: [Season; 8] = [:dry, :dry, :dry, :ordinary, :ordinary, :wet, :wet, :wet]

data YearOfWeather { season: Season, growth: Int }

pub type Weather { first_year: Year, years: List<YearOfWeather> }

pub fn Weather.invent(edit rng: Rng, first_year: Year, last_year: Year) -> Weather {
  var weather = Weather { first_year, years: [] }
  for year in first_year..=last_year {
    weather.years.push(random_year(edit rng))
    if weather.is_in_long_spell(year) { weather.replace(edit rng, year) }
  }

  weather
}

pub fn Weather.growth_in(self, year: Year) -> Int { @years[year - @first_year].growth }

// Gives one year new weather, which may happen to be like the old.
pub fn Weather.replace(edit self, edit rng: Rng, year: Year) {
  // This ends, since the years on each side can rule out only two of the three seasons.
  loop {
    @years[year - @first_year] = random_year(edit rng)
    if not @is_in_long_spell(year) { return }
  }
}

fn random_year(edit rng: Rng) -> YearOfWeather {
  season = season_odds[rng.below(season_odds.size)]
  YearOfWeather { season, growth: rng.between(season.least_growth, season.most_growth) }
}

fn Weather.is_in_long_spell(self, year: Year) -> Bool {
  at = year - @first_year
  season = @years[at].season
  var start = at, end = at + 1
  while start > 0 and @years[start - 1].season == season { start -= 1 }
  while end < @years.size and @years[end].season == season { end += 1 }
  end - start > longest_spell
}
