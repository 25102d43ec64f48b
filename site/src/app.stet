import ./casebook
import ./views/curve_editor { CurveEditor }
import ./views/delays { IncubationPanel, SpreadPanel }
import ./views/tally_chart { Legend, TallyChart }

view Page() {
  <main>
    <header class="masthead">
      <h1>"When the Illness Began"</h1>
    </header>
    <p class="story">{casebook.village.story}</p>
    <section class="panel">
      <header>
        <h2>"{casebook.tally.total()} people fell ill"</h2>
        <Legend has_spread={casebook.guess.has_spread}/>
      </header>
      <TallyChart fit={casebook.fitted}/>
      <CurveEditor
        part={:exposure}
        curve={casebook.guess.exposure}
        on.change={casebook.set_curve(:exposure, value)}
      />
    </section>
    <div class="delays"><IncubationPanel/><SpreadPanel/></div>
  </main>
}
