// The waiting list, with what can be offered to each family.
import icons { Icon }
import extra/sortable { Move, Sortable }
import ../rules/calendar { Day }
import ../rules/outlook { Outlook, is_for_last_days }
import ../rules/people { Child }
import ../rules/suggestions { Suggestion }
import ../state/brush
import ../state/forms
import ../state/shown_week
import ../state/store
import ../state/waiting_list
import ./offer_words
import ./person_form { AddButton }
import ./words

pub view WaitingList() {
  <section class="panel waiting-panel" aria-label="Waiting list">
    <header>
      <h2>"Waiting list"</h2>
      <AddButton role={:waiting}/>
    </header>
    if waiting_list.outlooks.is_empty() {
      <p class="empty">"Nobody is waiting. Add a family to find its earliest start."</p>
    } else {
      <Sortable
        class="families"
        items={waiting_list.outlooks}
        id={it => it.child.id}
        name={it => it.child.name}
        label="Families"
        by_handle_only
        on.move={reorder(value)}
      >
        view row(outlook) { <Family outlook={outlook}/> }
      </Sortable>
      <p class="hint">
        "Each date keeps every quarter hour within your limits through {words.date(store.period.last)}. "
        "Booking one family can change the dates for the others."
      </p>
    }
  </section>
}

fn reorder(move: Move<Int>) { store.change(it => it.reorder_waiting(move)) }

view Family(outlook: Outlook) {
  live child = outlook.child
  live outside = store.daycare.open.outside_part(@child.attendance.hours)

  fn show_in_week() {
    brush.pick(:child(@child.id))
    shown_week.reveal_day(match outlook.obstacle {
      some(:no_room(breach) | :already_over(breach)) => breach.day
      some(:in_closure(day)) => day
      else => outlook.start else store.today
    })
  }

  <article class="family" data-name={@child.name} class.picked={brush.is_picked(:child(@child.id))}>
    <header>
      <h3>{@child.name}</h3>
      <small>
        <i class="dot {store.daycare.license.age_group(@child, store.today).name}"></i>
        {words.age(@child.born, store.today)}
      </small>
      <button
        class="ghost small"
        aria-label="Show {@child.name} in the week"
        on.click={show_in_week()}
      >
        "Show in week"
      </button>
      <button
        class="ghost small icon"
        aria-label="Edit {@child.name}"
        on.click={forms.open(:details(:waiting(@child)))}
      >
        <Icon name={icons.pencil}/>
      </button>
    </header>
    <p class="asked muted">{offer_words.request(@child)}</p>
    if not @outside.is_empty() {
      <p class="outside-hours">
        <Icon name={icons.triangle_alert}/>{words.outside_warning(@outside)}
      </p>
    }
    if not @child.note.is_empty() { <p class="muted">{@child.note}</p> }
    <Offer outlook={outlook}/>
    for index, suggestion in outlook.suggestions key index {
      <SuggestionRow asking={@child} suggestion={suggestion}/>
      if outlook.start is some(day) {
        <MoveUp asking={@child} suggestion={suggestion} day={day}/>
      }
    }
  </article>
}

view Offer(outlook: Outlook) {
  <div class="offer" class.unplaced={outlook.start is none}>
    <div>
      if outlook.start is some(start) {
        <small>"Earliest start"</small>
        <strong>{words.full_date(start)}</strong>
      } else {
        <strong>"No start date yet"</strong>
      }
    </div>
    if outlook.start is some(start) {
      <button
        class="small"
        aria-label="Book {outlook.child.name}"
        on.click={waiting_list.book(outlook.child, outlook.child.attendance.hours, start)}
      >
        "Book"
      </button>
    }
    <p class="reason">{offer_words.reason(outlook, store.forecast)}</p>
  </div>
}

view SuggestionRow(asking: Child, suggestion: Suggestion) {
  live condition = offer_words.condition(suggestion)

  <div class="suggestion">
    <p>
      <b>"Or {words.full_date(suggestion.start)}"</b> " if they {@condition}."
      if is_for_last_days(store.forecast, suggestion) { " That’s {offer_words.last_days}." }
    </p>
    <button
      class="ghost small"
      aria-label="Book {suggestion.child.name} to {@condition}"
      on.click={waiting_list.book(asking, suggestion.child.attendance.hours, suggestion.start)}
    >
      "Book"
    </button>
  </div>
}

// A suggestion that's only taken until the family's earliest start.
view MoveUp(asking: Child, suggestion: Suggestion, day: Day) {
  live hours = suggestion.child.attendance.hours

  <div class="move-up">
    <p>
      "Or start that way on " <b>{words.full_date(suggestion.start)}</b>
      ", and move up to the hours that they asked for on " <b>{words.full_date(day)}</b> "."
    </p>
    <button
      class="ghost small"
      aria-label="Book {asking.name} to {offer_words.condition(suggestion)}, and move up later"
      on.click={waiting_list.book(asking, @hours, suggestion.start, moves_up: day)}
    >
      "Book"
    </button>
  </div>
}
