import widgets/tooltips
import ./casebook
import ./views/delays { IncubationPanel, SpreadPanel }
import ./views/suspects { SuspectsPanel }
import ./views/timeline { Timeline }

view Page() {
  <main>
    <header class="masthead">
      <h1>"When the Illness Began"</h1>
    </header>
    <p class="story">{casebook.village.story}</p>
    <div class="desk">
      <div class="curves">
        <Timeline/>
        <div class="delays"><IncubationPanel/><SpreadPanel/></div>
      </div>
      <SuspectsPanel/>
    </div>
    <tooltips.Tooltips/>
  </main>
}
