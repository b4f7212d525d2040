// Drops the rest of a double click or tap, where it would do more than one click does. Stet does
// that if another control has come under the pointer, but a strip isn't a control, and a list in a
// dialog may give the same button to its next row.
import browser

// These are how far apart the two presses may be, in pixels.
const mouse_reach = 8.0
const finger_reach = 30.0

data Click { event: browser.PointerEvent, dialog_button: Element? }

// This is a click on a button that has only just been made, unless she has done something since.
var first: Click? = none
var is_dropping = false

// A dialog keeps its events from the page around it, so these listen on their way in.
pub fn watch() {
  document.on_pointerdown(event => press(event), capture: true)
  document.on_mousedown(event => if @is_dropping { drop(event) }, capture: true)
  document.on_click(event => click(event), capture: true)
  document.on_keydown(_ => forget(), capture: true)
  document.on_input(_ => forget(), capture: true)
}

// Outside a dialog, quick presses on one button, such as Next week, all count.
fn press(event: browser.PointerEvent) {
  earlier = @first else return forget()
  is_same_button = earlier.dialog_button is some(button) and around(event, "button") == button
  @is_dropping =
    (is_same_button or around(event, ".lane") is not none) and is_near(event, earlier.event)
  if @is_dropping { drop(event) } else { forget() }
}

fn is_near(event: browser.PointerEvent, earlier: browser.PointerEvent) -> Bool {
  reach = if event.pointer_type == "mouse" { mouse_reach } else { finger_reach }
  max((event.client_x - earlier.client_x).abs(), (event.client_y - earlier.client_y).abs()) <= reach
}

fn click(event: browser.PointerEvent) {
  if @is_dropping {
    drop(event)
    @is_dropping = false
  } else if around(event, "button, [role=menuitem]") is not none {
    remember(Click { event, dialog_button: around(event, "dialog button") })
  }
}

// A booking can keep the page busy for longer than a double click, so the time runs from its end.
action remember(made: Click) {
  restart if running

  @first = made
  _ = await Window.next_frame()
  await sleep(500ms)
  @first = none
}

fn forget() {
  @first = none
  @is_dropping = false
}

fn drop(event: Event) {
  event.stop_propagation()
  event.prevent_default()
}

// Returns the nearest element that matches, of those that an event happened in.
fn around(event: Event, selector: Str) -> Element? {
  event.target?.as<Element>()?.closest(selector)
}
