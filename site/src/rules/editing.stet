// Saves a form that's about one person. Another tab may have changed anything since it was opened.
import ./calendar { EnteredDay }
import ./daycare { Daycare }
import ./entry { Entry, Mistake, keeps_hours }
import ./hour_sets { ChangeEdit, SetId, hours_of, repainted }
import ./roster { Person, changes_only }
import ./typed_hours { Block, Effect }

pub type Edit =
  | details(typed: Entry, to_waiting: Bool)
  | hours(SetId, Effect, Block)
  | change(ChangeEdit)
  | removal

// Ids are given out again after a removal or a restore, so an id alone doesn't say who someone is.
spec fn is_same_person(was: Person, now: Person) -> Bool {
  match (was, now) {
    (:helper(first), :helper(second)) => first.name == second.name
    (:booked(first) | :waiting(first), :booked(second) | :waiting(second)) =>
      first.id == second.id and first.name == second.name and first.born == second.born
    else => false
  }
}

// `was` is the person as they were when the form opened.
pub fn Edit.save(self, edit daycare: Daycare, was: Person, today: EnteredDay) fails Mistake {
  spec found = roster.find(old daycare, was.id())
  claim if fails { identical(daycare, old daycare) }
  claim changes_only(was.id(), old daycare, daycare)

  // What was meant for one person is never done to another.
  claim if succeeds { found is some(now) and is_same_person(was, now) }

  // A form that was opened for a waiting family can't change a place that has been booked.
  claim if was is :waiting(_) {
    daycare.booked.size == (old daycare).booked.size and every index, child in daycare.booked {
      before = (old daycare).booked[index]
      child.born == before.born and child.attendance == before.attendance
    }
  }

  // If no other tab has touched them, only a mistake in what was entered is refused.
  claim if found == was {
    succeeds == match self {
      :details(typed, to_waiting) =>
        Entry { ..typed, role: role_for(was, to_waiting) }.makes_sense(today)
      :hours(set, _, _) => hours_of(was.attendance(), set) is not none
      :change(change) => was is not :waiting(_) and change.is_allowed(was.attendance())
      :removal => true
    }
  }

  // The edit is really made.
  claim if succeeds and found is some(now) {
    saved = roster.find(daycare, was.id())
    match self {
      :details(typed, to_waiting) => saved is some(person)
        and keeps_hours(person, now.attendance().hours, now.attendance().changes, today)
        and if now == was {
          Entry { ..typed, role: role_for(was, to_waiting) }.has_dates_of(person)
            and person.name() == typed.name.trim()
            and if person is :booked(child) | :waiting(child) { child.note == typed.note.trim() }
        }
      :hours(set, effect, block) => saved is some(person)
        and hours_of(now.attendance(), set) is not none
        and person.attendance() == repainted(now.attendance(), set, it => effect.applied(it, block))
      :change(change) => saved is some(person)
        and change.is_allowed(now.attendance())
        and change.is_made(now.attendance(), person.attendance())
      :removal => saved is none
    }
  }

  now = roster.find(daycare, was.id()) else fail Mistake.gone
  (opened, current) = (Entry.of(was), Entry.of(now))
  if current.name != opened.name or current.born != opened.born { fail Mistake.gone }

  is_newly_booked = was is :waiting(_) and now is :booked(_)
  if is_newly_booked and self is not :details(_, _) { fail Mistake.booked_since }
  match self {
    :details(typed, to_waiting) => {
      changed = Entry { ..typed.merged(opened, current), role: role_for(now, to_waiting) }
      if is_newly_booked
          and changed != Entry { ..current, name: changed.name, note: changed.note } {
        fail Mistake.booked_since
      }

      id = if now.id() is :child(number) { number } else { 0 }
      kept = now.attendance()
      roster.put(edit daycare, changed.to_person(id, kept.hours, today, changes: kept.changes))
    }
    :hours(set, effect, block) => {
      if hours_of(now.attendance(), set) is none { fail Mistake.change_gone }
      roster.repaint(edit daycare, now.id(), set, hours => effect.applied(hours, block))
    }
    :change(change) => {
      if now is :waiting(_) { fail Mistake.waiting_since }
      roster.put(edit daycare, now.with_attendance(change.applied(now.attendance())))
    }
    :removal => roster.remove(edit daycare, now.id())
  }
}

table role_for(person: Person, to_waiting: Bool) -> entry.Role {
  :helper(_) | _     => :helper
  :booked(_) | false => :booked
  _          | _     => :waiting
}
