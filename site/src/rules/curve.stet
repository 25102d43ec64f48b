// A hump that rises from its first day to a peak, and falls again to its last day.
import json { Json }
import ./calendar { Day }

pub data Curve { first: Day, peak: Day, last: Day } where first <= peak <= last
Curve is Json

// The days that a curve may be dragged over.
pub data Span { low: Day, high: Day } where low <= high

// The part of a curve that's being held.
pub type Grip = first | peak | last | whole

pub fn Curve.new(first: Day, peak: Day, last: Day) -> Curve {
  require first <= peak <= last

  Curve { first, peak, last }
}

pub fn Curve.on(day: Day) -> Curve { Curve(day, day, day) }

pub fn Span.holds(self, curve: Curve) -> Bool { @low <= curve.first and curve.last <= @high }

pub fn Span.width(self) -> Int { @high - @low + 1 }

// The curve's height at the middle of a day, which is 1 at the peak. It meets the ground at the
// outer edges of its first and last days, so both of those still get a little.
pub fn Curve.height(self, day: Int) -> F64 {
  if day < @first or day > @last { return 0.0 }
  foot = if day <= @peak { @first } else { @last }
  climbed = (F64((day - foot).abs()) + 0.5) / (F64((@peak - foot).abs()) + 0.5)
  climbed * climbed * (3.0 - 2.0 * climbed)
}

// The share of the whole that falls on each day from the first to the last.
pub fn Curve.shares(self) -> List<F64> {
  heights = List.filled_by(@last - @first + 1, offset => @height(@first + offset))
  whole = heights.sum()
  heights.map(height => height / whole)
}

// Slides the whole curve, and stops it at the edge of the span.
pub fn Curve.slid(self, days: Int, span: Span) -> Curve {
  require span.holds(self)
  claim span.holds(result)
  claim result.peak - result.first == @peak - @first and result.last - result.peak == @last - @peak
  claim if span.low <= @first + days and @last + days <= span.high { result.peak == @peak + days }

  step = days.clamp(span.low - @first, span.high - @last)
  Curve(@first + step, @peak + step, @last + step)
}

// An end pushes the peak ahead of it, and stops at the other end. A peak that's pulled past an end
// takes the curve along, so that a curve of one day can be moved by its top.
pub fn Curve.dragged(self, grip: Grip, days: Int, span: Span) -> Curve {
  require span.holds(self)
  claim span.holds(result)
  claim if days == 0 { result == self }
  claim if grip == :first { result.last == @last }
  claim if grip == :last { result.first == @first }

  // The part that's held goes where it's pulled, if there's room for it there.
  claim match grip {
    :whole => result == @slid(days, span)
    :first => if span.low <= @first + days <= @last { result.first == @first + days }
    :peak => if span.low <= @peak + days <= span.high { result.peak == @peak + days }
    :last => if @first <= @last + days <= span.high { result.last == @last + days }
  }

  match grip {
    :whole => @slid(days, span)
    :first => {
      first = (@first + days).clamp(span.low, @last)
      Curve(first, max(first, @peak), @last)
    }
    :last => {
      last = (@last + days).clamp(@first, span.high)
      Curve(@first, min(@peak, last), last)
    }
    :peak => {
      peak = (@peak + days).clamp(span.low, span.high)
      overshoot = peak - peak.clamp(@first, @last)
      Curve(@first + overshoot, peak, @last + overshoot)
    }
  }
}
