// An early exposure with a long incubation looks just like a late one with a short incubation.
// This tries every pairing, so that the page can show how little a tally alone pins down.
import ./fit { Fit }
import ./tally { Tally }
import ./theory { Theory, delay_span, exposure_span }

pub data Pairing { theory: Theory, misfit: Size }

// The same theory, with its exposure and incubation slid as early as they'll go.
pub fn rewound(theory: Theory) -> Theory {
  slid(theory, -exposure_span.width(), -delay_span.width())
}

// Slides both curves to every place that has room for them, and keeps their shapes.
pub fn pairings(tally: Tally, theory: Theory) -> List<Pairing> {
  start = rewound(theory)
  var found = List<Pairing>()
  for longer in 0..=delay_span.high - start.incubation.last {
    for later in 0..=exposure_span.high - start.exposure.last {
      moved = slid(start, later, longer)
      found.push(Pairing { theory: moved, misfit: Fit(tally, moved).misfit })
    }
  }

  found
}

fn slid(theory: Theory, later: Int, longer: Int) -> Theory {
  Theory {
    ..theory,
    exposure: theory.exposure.slid(later, exposure_span),
    incubation: theory.incubation.slid(longer, delay_span),
  }
}
