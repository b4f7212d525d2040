// The controls that roll the week forward.
import icons { Icon }
import locale
import ../rules/calendar { Day, date_of }
import ../rules/milestones { Kind }
import ../rules/room { Room, room_on }
import ../state/shown_week
import ../state/store
import ./words

pub view WeekHeader() {
  <header>
    <h2 id="week-title">"Week of {words.date(shown_week.monday)}"</h2>
    <button
      class="ghost small"
      disabled={shown_week.index == 0}
      on.click={shown_week.show(store.today)}
    >
      "This week"
    </button>
    <button
      class="icon small"
      aria-label="Previous week"
      disabled={shown_week.index == 0}
      on.click={shown_week.show(shown_week.monday - 7)}
    >
      <Icon name={icons.chevron_left}/>
    </button>
    <button
      class="icon small"
      aria-label="Next week"
      disabled={shown_week.index >= shown_week.count - 1}
      on.click={shown_week.show(shown_week.monday + 7)}
    >
      <Icon name={icons.chevron_right}/>
    </button>
    <button class="primary small roll" on.click={shown_week.toggle_rolling()}>
      if shown_week.is_rolling {
        <Icon name={icons.pause}/>"Pause"
      } else {
        <Icon name={icons.play}/>"Roll forward"
      }
    </button>
  </header>
}

// A calendar of the whole period, with a column for each week. A slider lies unseen over it.
pub view Scrubber() {
  <div class="scrubber">
    <div class="pins">
      for index, milestone in store.upcoming key index {
        label = "{words.milestone(milestone, store.daycare.license)}, {words.date(milestone.day)}"
        <button
          class="plain pin"
          style.left="{shown_week.percent_at(milestone.day)}%"
          aria-label={label}
          data-tip={label}
          on.click={shown_week.show(milestone.day)}
        >
          <MilestoneIcon kind={milestone.kind}/>
        </button>
      }
    </div>
    <div class="weeks">
      for monday in store.period.mondays() { <WeekColumn monday={monday}/> }
      <input
        type="range"
        aria-label="Week shown"
        aria-valuetext="Week of {words.date(shown_week.monday)}"
        min="0"
        max={shown_week.count - 1}
        value={shown_week.index}
        on.input={shown_week.show(shown_week.first_monday + value * 7)}
      />
    </div>
    <MonthMarks/>
    <ul class="legend" aria-label="Key to the calendar">
      <li><i class="swatch free-for-any"></i>"Room all day, any age"</li>
      <li><i class="swatch free-for-older"></i>"Room all day, but not for an infant"</li>
      <li><i class="swatch full"></i>"Full at some time"</li>
      if not store.daycare.closures.is_empty() {
        <li><i class="swatch closed-date"></i>"Closed"</li>
      }
    </ul>
  </div>
}

view WeekColumn(monday: Day) {
  live rooms = store.frame.weekdays.map(weekday => room_on(store.forecast, monday + Int(weekday)))

  <div class="week-column" class.shown={monday == shown_week.monday}>
    for index, found in @rooms key index { <i class={look_of(found)}></i> }
  </div>
}

table look_of(found: Room) -> Literal {
  :blank      => "blank"
  :in_closure => "closed-date"
  :for_any    => "free-for-any"
  :for_older  => "free-for-older"
  :full       => "full"
  :over       => "over"
}

pub view MonthMarks() {
  live step = store.period.size().ceil_div(430)
  live firsts = store.period.days()
    .filter(day => date_of(day).day == 1 and (date_of(day).month - 1) % @step == 0)

  <div class="months" aria-hidden="true">
    for day in @firsts {
      date = date_of(day)
      <span style.left="{shown_week.percent_at(day)}%">
        if date.month == 1 { <b>"{date.year}"</b> } else { {locale.date(date, :short_month)} }
      </span>
    }
  </div>
}

pub view MilestoneIcon(kind: Kind) {
  match kind {
    :outgrows_infancy => <Icon name={icons.cake}/>
    :turns_three => <Icon name={icons.sprout}/>
    :starts | :helper_starts => <Icon name={icons.user_plus}/>
    :leaves(_) | :helper_leaves => <Icon name={icons.door_open}/>
    :changes_hours(_) | :helper_changes_hours => <Icon name={icons.calendar_clock}/>
  }
}
