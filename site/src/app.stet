import widgets/tooltips
import ./casebook
import ./views/delays { IncubationPanel, SpreadPanel }
import ./views/timeline { Timeline }

view Page() {
  <main>
    <header class="masthead">
      <h1>"When the Illness Began"</h1>
    </header>
    <p class="story">{casebook.village.story}</p>
    <Timeline/>
    <div class="delays"><IncubationPanel/><SpreadPanel/></div>
    <tooltips.Tooltips/>
  </main>
}
