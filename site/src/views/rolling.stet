// The controls that roll the week forward.
import icons { Icon }
import locale
import ../rules/calendar { date_of }
import ../rules/milestones { Kind }
import ../rules/weeks { WeekSummary }
import ../state/shown_week
import ../state/store
import ./words

pub view WeekHeader() {
  <header>
    <h2 id="week-title">"Week of {words.date(shown_week.monday)}"</h2>
    <button
      class="ghost small"
      disabled={shown_week.index == 0}
      on.click={shown_week.show(store.today)}
    >
      "This week"
    </button>
    <button
      class="icon small"
      aria-label="Previous week"
      disabled={shown_week.index == 0}
      on.click={shown_week.show(shown_week.monday - 7)}
    >
      <Icon name={icons.chevron_left}/>
    </button>
    <button
      class="icon small"
      aria-label="Next week"
      disabled={shown_week.index == shown_week.count - 1}
      on.click={shown_week.show(shown_week.monday + 7)}
    >
      <Icon name={icons.chevron_right}/>
    </button>
    <button class="primary small roll" on.click={shown_week.toggle_rolling()}>
      if shown_week.is_rolling {
        <Icon name={icons.pause}/>"Pause"
      } else {
        <Icon name={icons.play}/>"Roll forward"
      }
    </button>
  </header>
}

// A bar for each week shows how much of it has room. A slider lies unseen over the bars.
pub view Scrubber() {
  live summaries = weeks.summaries(store.forecast)

  <div class="scrubber">
    <div class="pins">
      for index, milestone in store.upcoming key index {
        label = "{words.milestone(milestone, store.daycare.license)}, {words.date(milestone.day)}"
        <button
          class="plain pin"
          style.left="{shown_week.percent_at(milestone.day)}%"
          aria-label={label}
          data-tip={label}
          on.click={shown_week.show(milestone.day)}
        >
          <MilestoneIcon kind={milestone.kind}/>
        </button>
      }
    </div>
    <div
      class="weeks"
      data-tip="Each bar is a week. Its color rises with the share of hours that have a free place."
    >
      for week in @summaries { <WeekBar week={week}/> }
      <input
        type="range"
        aria-label="Week shown"
        aria-valuetext="Week of {words.date(shown_week.monday)}"
        min="0"
        max={shown_week.count - 1}
        value={shown_week.index}
        on.input={shown_week.show(shown_week.first_monday + value * 7)}
      />
    </div>
    <MonthMarks/>
  </div>
}

view WeekBar(week: WeekSummary) {
  <div class="week-bar" class.over={week.is_over} class.shown={week.monday == shown_week.monday}>
    if week.open > 0 and not week.is_over {
      <i class="free-for-older" style.height="{week.with_room * 100 / week.open}%"></i>
      <i class="free-for-any" style.height="{week.with_infant_room * 100 / week.open}%"></i>
    }
  </div>
}

pub view MonthMarks() {
  live step = store.period.size().ceil_div(430)
  live firsts = store.period.days()
    .filter(day => date_of(day).day == 1 and (date_of(day).month - 1) % @step == 0)

  <div class="months" aria-hidden="true">
    for day in @firsts {
      date = date_of(day)
      <span style.left="{shown_week.percent_at(day)}%">
        if date.month == 1 { <b>"{date.year}"</b> } else { {locale.date(date, :short_month)} }
      </span>
    }
  </div>
}

pub view MilestoneIcon(kind: Kind) {
  match kind {
    :outgrows_infancy => <Icon name={icons.cake}/>
    :turns_three => <Icon name={icons.sprout}/>
    :starts | :helper_starts => <Icon name={icons.user_plus}/>
    :leaves(_) | :helper_leaves => <Icon name={icons.door_open}/>
  }
}
