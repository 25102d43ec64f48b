// The page's state: which village is open, and the volunteer's theory about it.
import ./rules/calendar { march }
import ./rules/curve { Curve }
import ./rules/fit { Fit }
import ./rules/places { Place }
import ./rules/ranking { rank }
import ./rules/theory { Part, SpreadRate, Theory }

// This is wrong for every village, so there's always something to drag.
const first_guess = Theory {
  exposure: Curve(march(15), march(16), march(18)),
  incubation: Curve(3, 5, 7),
}

pub var place = Place.alder_ford
pub var guess = first_guess

pub live village = @place.village()
pub live tally = @village.tally()
pub live fitted = Fit(@tally, @guess)
pub live candidates = rank(@tally, @guess, @village.gatherings)

pub fn set_curve(part: Part, curve: Curve) {
  match part {
    :exposure => @guess.exposure = curve
    :incubation => @guess.incubation = curve
    :gap => @guess.gap = curve
  }
}

pub fn set_spread(has_spread: Bool) { @guess.has_spread = has_spread }

pub fn set_spread_rate(rate: SpreadRate) { @guess.spread_rate = rate }
