// The dialog in which closures are added, listed and removed. Each of those is saved at once.
import icons { Icon }
import time { Date }
import widgets/dialog { AlertDialog }
import ../rules/closures { Closure }
import ../state/forms
import ../state/store
import ./words

pub view ClosuresForm() {
  var first: Date? = none
  var last: Date? = none
  var mistake = ""
  var news = ""

  // Those that are over go last, so that years of holidays don't bury the next one.
  live listed = store.daycare.closures.sorted_by(it => (is_over(it), it.first, it.last))

  fn add() {
    @news = ""
    closure = Closure.typed(@first, @last) catch e {
      @mistake = e.message
      return
    }

    store.change(it => closures.add(edit it, closure))
    @first = none
    @last = none
    @mistake = ""
    @news = "Added {dates(closure)}."
  }

  fn remove(closure: Closure) {
    store.change(it => closures.remove(edit it, closure))
    @news = "Removed {dates(closure)}."

    // Otherwise a second Enter would remove whichever closure moves up into this row.
    Window.focus("closure-list")
  }

  <AlertDialog aria-label="Closures" on.close={forms.close()}>
    <form on.submit={add()}>
      <h2>"Closures"</h2>
      <p class="hint">"Nobody is counted on a date when you’re closed. Both dates are included."</p>
      <div class="pair">
        <label>"First date" <input type="date" autofocus value={edit @first}/></label>
        <label>"Last date" <input type="date" value={edit @last}/></label>
      </div>
      if not @mistake.is_empty() { <p class="alert danger" role="alert">{@mistake}</p> }
      <div class="row">
        <button class="primary"><Icon name={icons.plus}/>"Add closure"</button>
        <p class="hint" role="status">{@news}</p>
      </div>
      <div id="closure-list" role="group" aria-label="Your closures" tabindex="-1">
        if @listed.is_empty() { <p class="muted">"You have no closures."</p> }
        <ul>
          for index, closure in @listed key index {
            <li class="closure">
              <span>{dates(closure)}</span>
              if is_over(closure) { <small class="muted">"Past"</small> }
              <button
                type="button"
                class="ghost small"
                aria-label="Remove {dates(closure)}"
                on.click={remove(closure)}
              >
                "Remove"
              </button>
            </li>
          }
        </ul>
      </div>
      <footer><button type="button" on.click={forms.close()}>"Done"</button></footer>
    </form>
  </AlertDialog>
}

fn is_over(closure: Closure) -> Bool { closure.last < store.today }

fn dates(closure: Closure) -> Text {
  first = words.full_date(closure.first)
  if closure.last == closure.first { first } else { "{first} to {words.full_date(closure.last)}" }
}
