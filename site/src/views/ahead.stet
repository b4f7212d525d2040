// The months ahead: who grows up, leaves, starts or changes hours, and which family each opening
// would suit.
import ../rules/milestones { Milestone }
import ../rules/openings { Opening, openings_of }
import ../state/shown_week
import ../state/store
import ../state/waiting_list
import ./rolling { MilestoneIcon }
import ./timeline { Timeline }
import ./words

pub view MonthsAhead() {
  <section class="panel" aria-label="When places open">
    <header><h2>"When places open"</h2></header>
    <Timeline/>
    if store.upcoming.is_empty() {
      <p class="empty">"Nobody changes age group, starts or leaves in your planning period."</p>
    }
    <ol class="events">
      for index, milestone in store.upcoming key index { <Event milestone={milestone}/> }
    </ol>
  </section>
}

view Event(milestone: Milestone) {
  live openings = openings_of(milestone, store.forecast)
  live families = waiting_list.outlooks.filter(outlook => outlook.is_let_in_by(milestone))

  <li class="event" class.opens={not @openings.is_empty()}>
    <span class="sign"><MilestoneIcon kind={milestone.kind}/></span>
    <div>
      <h3>
        <span>{words.milestone(milestone, store.daycare.license)}</span>
        <button class="link" on.click={shown_week.reveal_day(milestone.day)}>
          {words.full_date(milestone.day)}
        </button>
      </h3>
      if milestone.kind is :changes_hours(_) | :helper_changes_hours {
        <p class="new-hours">
          "{words.hours_or_away(milestone.attendance.hours_on(milestone.day))}."
        </p>
      }
      for index, sentence in effects(milestone, @openings) key index { <p>{sentence}</p> }
      for outlook in @families key outlook.child.id {
        start = outlook.start else continue
        <span class="badge success">"Fits {outlook.child.name} from {words.date(start)}"</span>
      }
    </div>
  </li>
}

fn effects(milestone: Milestone, openings: [Opening]) -> List<Text> {
  match openings {
    [] => [without_opening(milestone.kind)]
    [infant, older] if infant == Opening { ..older, for_infant: true } => [
      describe("a child of any age", infant),
    ]
    else =>
      openings.map(it => describe(if it.for_infant { "an infant" } else { "an older child" }, it))
  }
}

fn describe(who: Str, opening: Opening) -> Text {
  sentence = "Makes room for {who} where there was none: {words.hours(opening.hours)}."
  day = opening.narrows_on else return sentence
  "{sentence} Some or all of it is taken again on {words.date(day)}."
}

table without_opening(kind: milestones.Kind) -> Str {
  :outgrows_infancy                          => "One infant fewer is counted, but no hours that were full open up that week."
  :leaves(_) or :helper_starts               => "No hours that were full open up that week."
  :changes_hours(_) or :helper_changes_hours => "No hours that were full open up that week."
  :turns_three                               => "This doesn’t change what your license counts."
  :starts                                    => "This place is held, and every offer allows for it."
  :helper_leaves                             => "After this day, your limits for working alone apply."
}
