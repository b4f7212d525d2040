// One day's places. Each column is a quarter hour, and each brick in it is a place on the license.
import ../rules/grid { Place, Stretch }
import ../rules/license { AgeGroup }
import ./span { TimeSpan }
import ./words

pub view Places(stretches: [Stretch]) {
  <div class="places">
    for stretch in stretches {
      description = describe(stretch)
      <TimeSpan
        from={stretch.from}
        to={stretch.to}
        class="stretch"
        class.helped={stretch.count.has_helper}
        style.--quarters={stretch.to - stretch.from}
        style.--limit={stretch.limits.children}
        role="img"
        aria-label={description}
        data-tip={description}
      >
        for position, place in stretch.places() key position {
          <i class="brick {look_of(place)}"></i>
        }
      </TimeSpan>
    }
  </div>
}

pub view Legend() {
  <ul class="legend" aria-label="Key to the colors">
    for group in AgeGroup.all { <li><i class="swatch {group.name}"></i>{group.label}</li> }
    <li><i class="swatch free-for-any"></i>"Free, any age"</li>
    <li><i class="swatch free-for-older"></i>"Free, but not for an infant"</li>
    <li><i class="swatch over"></i>"Over a limit"</li>
    <li><i class="line"></i>"Limit alone"</li>
    <li><i class="line helped"></i>"With helper"</li>
  </ul>
}

fn look_of(place: Place) -> Literal {
  match place {
    :taken(occupant) => occupant.group.name
    :over(_) => "over"
    :free_for_any => "free-for-any"
    :free_for_older => "free-for-older"
  }
}

fn describe(stretch: Stretch) -> Text {
  (count, limits) = (stretch.count, stretch.limits)
  staff = if count.has_helper { "with helper" } else { "alone" }
  names = stretch.occupants.map(occupant => occupant.name).join(", ")
  "{words.times(stretch.from, stretch.to)}, {staff}: {count.children} of {words.children(limits.children)}, "
    + "{count.infants} of {words.infants(limits.infants)}"
    + if names.is_empty() { "" } else { " ({names})" }
}
