// One day's places. Each column is a quarter hour, and each brick in it is a place on the license.
import widgets/list_keys
import ../rules/calendar { Weekday }
import ../rules/grid { Place, Stretch }
import ../rules/license { AgeGroup }
import ./span { TimeSpan }
import ./words

// A day is one stop for the Tab key, and the arrows move along it.
pub view Places(weekday: Weekday, stretches: [Stretch]) {
  var focused = 0

  fn move_focus(from: Size, event: KeyEvent) {
    move = list_keys.move_for(event.key, :row) else return
    to = list_keys.item_after(move, from, stretches.size, :stop, _ => true) else return
    event.prevent_default()
    Window.focus("stretch-{weekday.name}-{to}")
  }

  <div class="places">
    for index, stretch in stretches {
      description = describe(stretch)
      <TimeSpan
        from={stretch.from}
        to={stretch.to}
        id="stretch-{weekday.name}-{index}"
        class="stretch"
        class.helped={stretch.count.has_helper}
        style.--quarters={stretch.to - stretch.from}
        style.--limit={stretch.limits.children}
        role="img"
        aria-label={description}
        data-tip={description}
        tabindex={if index == min(@focused, stretches.size - 1) { 0 } else { -1 }}
        on.focus={@focused = index}
        on.keydown={move_focus(index, event)}
      >
        for position, place in stretch.places() key position {
          <i class="brick {look_of(place)}"></i>
        }
      </TimeSpan>
    }
  </div>
}

pub view NoPlaces() {
  <div class="places closed-date"><span>"Closed"</span></div>
}

pub view Legend() {
  <ul class="legend" aria-label="Key to the colors">
    for group in AgeGroup.all { <li><i class="swatch {group.name}"></i>{group.label}</li> }
    <li><i class="swatch free-for-any"></i>"Free, any age"</li>
    <li><i class="swatch free-for-older"></i>"Free, but not for an infant"</li>
    <li><i class="swatch over"></i>"Over a limit"</li>
    <li><i class="line"></i>"Limit alone"</li>
    <li><i class="line helped"></i>"With helper"</li>
  </ul>
}

fn look_of(place: Place) -> Literal {
  match place {
    :taken(occupant) => occupant.group.name
    :over(_) => "over"
    :free_for_any => "free-for-any"
    :free_for_older => "free-for-older"
  }
}

fn describe(stretch: Stretch) -> Text {
  (count, limits) = (stretch.count, stretch.limits)
  staff = if count.has_helper { "with helper" } else { "alone" }
  names = stretch.occupants.map(occupant => occupant.name).join(", ")
  "{words.times(stretch.from, stretch.to)}, {staff}: {count.children} of {words.children(limits.children)}, "
    + "{count.infants} of {words.infants(limits.infants)}"
    + if names.is_empty() { "" } else { " ({names})" }
}
