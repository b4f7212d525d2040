import icons { Icon }
import widgets/dialog
import widgets/floating { Placement }
import widgets/shortcuts { Command, Listener }
import widgets/toasts
import widgets/tooltips
import ./rules/booking
import ./state/brush
import ./state/double_clicks
import ./state/forms { Form }
import ./state/shown_week
import ./state/store
import ./views/ahead { MonthsAhead }
import ./views/change_form { ChangeForm }
import ./views/closures_form { ClosuresForm }
import ./views/license_form { LicenseForm }
import ./views/offer_words
import ./views/palette { Palette }
import ./views/starting { FirstLicenseForm, RestoreForm, Welcome }
import ./views/toolbar { Toolbar }
import ./views/person_form { DetailsForm, HoursForm, NewPersonForm }
import ./views/rolling { Scrubber, WeekHeader }
import ./views/verdict { Verdict }
import ./views/waiting { WaitingList }
import ./views/week { WeekGrid }
import ./views/words

// No place is booked until she has said yes, to a question with the warning that it relies on.
claim before booking.accept(asking: asking, hours: hours, warned_of: outside, moves_up: moves_up) {
  any dialog.confirm(detail: detail) returned true {
    if moves_up is none {
      detail.starts_with(offer_words.booked_hours(hours, outside))
    } else {
      detail.contains(words.hours(hours))
        and detail.contains(offer_words.booked_hours(asking.attendance.hours, outside))
    }
  }
}

type Shortcut = undo | redo | cancel_stroke

// As a constant, its keys would have to be proved well formed for the claim above.
live commands: List<Command<Shortcut>> = [
  Command { id: Shortcut.undo, label: "Undo", keys: "mod+z" },
  Command { id: Shortcut.redo, label: "Redo", keys: "mod+shift+z" },
  Command { id: Shortcut.cancel_stroke, label: "Cancel the stroke", keys: "escape" },
]

fn run_shortcut(shortcut: Shortcut) {
  brush.cancel()
  match shortcut {
    :undo => store.undo()
    :redo => store.redo()
    :cancel_stroke => {}
  }
}

view Page() {
  var listener = Listener()

  <div
    class="page"
    on.mount={double_clicks.watch()}
    on.keydown={if @listener.press(event, @commands) is some(id) { run_shortcut(id) }}
  >
    <header class="masthead">
      <h1><Icon name={icons.blocks}/>"Daycare Places Grid"</h1>
      <Verdict/>
      <Toolbar/>
    </header>
    <Welcome/>
    <main>
      <section class="panel week-panel" aria-label="The week">
        <WeekHeader/>
        <Scrubber/>
        <Palette/>
        <WeekGrid monday={shown_week.monday}/>
      </section>
      <WaitingList/>
      <MonthsAhead/>
    </main>
    <footer class="hint">
      "What you enter stays in this browser. The page checks only the limits that you give it, and your license may have others."
    </footer>
    if forms.current is some(form) { <OpenForm form={form}/> }
    <dialog.ConfirmDialog/>
    <toasts.ToastList/>
    <tooltips.Tooltips placement={Placement { side: :top, align: :center }}/>
  </div>
}

view OpenForm(form: Form) {
  match form {
    :closures => <ClosuresForm/>
    :license => <LicenseForm/>
    :first_license => <FirstLicenseForm/>
    :restore => <RestoreForm/>
    :new_person(role) => <NewPersonForm role={role}/>
    :details(person) => <DetailsForm key={person.id()} person={person}/>
    :hours(person, set) => <HoursForm key={person.id()} person={person} set={set}/>
    :change(person, day) => <ChangeForm key={person.id()} person={person} day={day}/>
  }
}
