import ./drawn
import ./model
import ./people { Child }
import ./samples { at, between, child, helper_for, small_daycare, spring, workweek }

// Writes a day's stretches with a letter for each place.
fn sketch(daycare: Daycare) -> List<Text> {
  stretches(daycare, spring.first, frame_of(daycare)).map(stretch => {
    letters: List<Text> = stretch.places().map(place => match place {
      :taken(occupant) => occupant.name[..1]
      :over(_) => "!"
      :free_for_any => "*"
      :free_for_older => "."
    })

    "{stretch.from}-{stretch.to} {letters.join("")}"
  })
}

test "the places follow the children and the helper through a day" {
  children: List<Child> = [
    child("Owen", "2023-01-01", between(workweek, 800, 1400)),
    child("Ann", "2026-06-01", between(workweek, 900, 1600)),
    child("Bea", "2026-06-01", between(workweek, 1100, 1500)),
  ]
  expect sketch(small_daycare(children, helper_for(between(workweek, 1000, 1300)))) == [
    "28-32 *.", "32-36 O*", "36-40 AO", "40-44 AO*", "44-52 ABO", "52-56 A!!", "56-60 A!",
    "60-64 A.", "64-72 *.",
  ]
}

test "the grid grows to show hours that are outside her opening hours" {
  frame = frame_of(small_daycare([child("Owen", "2023-01-01", between([:sunday], 615, 1915))]))
  expect frame
    == OpeningHours { weekdays: workweek + [Weekday.sunday], from: at(600), to: at(2000) }
}

test "the bricks are the model's, and one is red exactly when a limit is broken" (seed: u64) {
  set_time_limit(120s)
  scene = drawn.scene(seed)
  (daycare, license, frame) = (scene.daycare, scene.daycare.license, frame_of(scene.daycare))
  for day in scene.today..scene.today + 14 {
    found = stretches(daycare, day, frame)
    expect found.is_empty() == model.is_closed(daycare, day)
    is_shown = frame.weekdays.has(calendar.weekday_of(day))
    for quarter, count in model.counts_on(daycare, day) {
      covering = found.filter(it => is_shown and it.from <= quarter < it.to)
      [stretch] = covering else {
        // The grid may only leave out a time when nobody is there.
        expect covering.is_empty() and count.children == 0 and not count.has_helper
        continue
      }

      places = stretch.places()
      expect stretch.count == count
      expect places.count(it => it is :taken(_) | :over(_)) == count.children
      expect places.any(it => it is :over(_)) == not model.is_legal(license, count)
      if not model.is_legal(license, count) { continue }
      expect places.size
        == (if count.has_helper { license.with_helper } else { license.alone }).children
      expect places.has(:free_for_any) == model.has_room(license, count, true)
    }
  }
}
