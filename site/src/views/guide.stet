// What the page's figures mean, for someone who has never fitted a curve.
import ../rules/ranking { margin }

pub view Guide() {
  <footer>
    <section>
      <h2>"Expected cases"</h2>
      <p>
        "Each day of exposure sends its own copy of the incubation curve forward in time. Added up, "
        "they make the green wave. You set its timing and shape, and the page picks its height."
      </p>
    </section>
    <section>
      <h2>"Unexplained cases"</h2>
      <p>
        "Each block is one person. It's red if your waves don't reach that day, or if the day has more "
        "cases than chance allows. A few are normal, since people also fall ill for other reasons."
      </p>
    </section>
    <section>
      <h2>"Misfit"</h2>
      <p>
        "This adds up how far each day is from what you expected, so lower is better. A day marked 0 "
        "counts. A day marked ? doesn't, since nobody knows what happened on it."
      </p>
    </section>
    <section>
      <h2>"Unresolved"</h2>
      <p>
        "Each gathering is tried with your incubation and spread. Two misfits within {margin} points "
        "are too close to call. Even a clear best fit is a lead to follow up, and isn't proof."
      </p>
    </section>
    <small>
      "The villages and people are made up, and the incubation times are rounded for teaching."
    </small>
  </footer>
}
