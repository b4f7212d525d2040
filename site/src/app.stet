import icons { Icon }
import widgets/tooltips
import ./rules/calendar
import ./state/store
import ./views/week { WeekGrid }

view Page() {
  <div class="page">
    <header class="masthead">
      <h1><Icon name={icons.blocks}/>"Daycare Places Grid"</h1>
    </header>
    <main>
      <section class="panel week-panel" aria-label="The week">
        <WeekGrid monday={calendar.monday_of(store.today)}/>
      </section>
    </main>
  </div>
  <tooltips.Tooltips/>
}
