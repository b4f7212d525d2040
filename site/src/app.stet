import icons { Icon }
import widgets/tooltips
import ./state/shown_week
import ./views/rolling { Scrubber, WeekHeader }
import ./views/verdict { Verdict }
import ./views/week { WeekGrid }

view Page() {
  <div class="page">
    <header class="masthead">
      <h1><Icon name={icons.blocks}/>"Daycare Places Grid"</h1>
      <Verdict/>
    </header>
    <main>
      <section class="panel week-panel" aria-label="The week">
        <WeekHeader/>
        <Scrubber/>
        <WeekGrid monday={shown_week.monday}/>
      </section>
    </main>
  </div>
  <tooltips.Tooltips/>
}
