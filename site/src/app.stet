import browser
import icons { Icon }
import widgets/tabs
import widgets/toasts
import widgets/tooltips
import ./casebook
import ./double_click
import ./rules/places { Place }
import ./views/comparison { ComparisonPanel }
import ./views/delays { IncubationPanel, SpreadPanel, delay_words }
import ./views/guide { Guide }
import ./views/interviews { InterviewsPanel }
import ./views/notebook { Notebook }
import ./views/suspects { SuspectsPanel }
import ./views/timeline { Timeline }
import ./views/tradeoff_map { TradeoffMap }
import ./views/watch_note { WatchNote }

// No handler can save the volunteer's work except by a Step, whose rules are proved in work.stet.
claim never uses Storage.set except [casebook.save, casebook.open]

view Page() {
  <main on.mount={double_click.ignore_stray_presses(element)}>
    <Masthead/>
    if casebook.is_unreadable {
      <p class="alert warning" role="alert">
        "Your saved work couldn't be read, so the villages start afresh."
      </p>
    }
    <tabs.Panel id="villages" class="desk">
      <Briefing/>
      <WatchNote/>
      <div class="curves" key={casebook.place}>
        <Timeline/>
        <div class="delays"><IncubationPanel/><SpreadPanel/></div>
      </div>
      <SuspectsPanel/>
      <TradeoffMap/>
      <Notebook key={(casebook.place, casebook.round)}/>
      <InterviewsPanel/>
      <ComparisonPanel/>
    </tabs.Panel>
    <Guide/>
    <tooltips.Tooltips/>
    <toasts.ToastList/>
  </main>
}

view Masthead() {
  <header class="masthead">
    <h1>"When the Illness Began"</h1>
    <tabs.Tabs
      id="villages"
      aria-label="Villages"
      items={Place.all}
      selected={casebook.place}
      on.select={casebook.open(value)}
    >
      view label(place) {
        if casebook.mark_for(place) is some(mark) and mark.earns_tick() {
          <Icon name={icons.circle_check} class="solved"/>
        }
        {place.title}
      }
    </tabs.Tabs>
  </header>
}

view Briefing() {
  live illness = casebook.village.illness

  // The debrief's "Next village" scrolls to this id.
  <p id="story" class="story">{casebook.village.story}</p>
  <p class="clinic">
    <Icon name={icons.stethoscope}/>
    <span>
      "The clinic suspects "
      <b>{@illness.label}</b>
      ", which takes {delay_words(@illness.incubation)} to show."
    </span>
  </p>
}
