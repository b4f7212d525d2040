# Reviews

## 2027-01-08, at 713d0c1

Four bugs, each seen in the built page in Chromium. The program wasn't changed.

Unless a case says otherwise, today is Mon, Mar 1, 2027, and the period is 12 months. She's open
Mon–Fri 7am–6pm, and may have 2 children alone or 4 with a helper. There's no helper, every child was
born on Jan 1, 2023, and everyone has Mon–Fri 8am–5pm. Ana is booked, and has come since Jan 1, 2026.
Cleo is waiting, and wants to start today.

### Bugs

**1. A closure in a booked child's first week gives their place away.**

- Input: Dev is booked for Mon 8am–5pm from Mon, Sep 4, 2028, which is Labor Day. Cleo rightly has no
  start date: "Dev's is held from Sep 4, 2028". Add a closure for that one date.
- Right answer: Cleo still has no start for these hours, since every open Monday from Sep 11 would
  have three children. The spec counts children who are booked to start later, and the ticket lets her
  close on a booked first day. README.md says "A closure can't hide a full weekday at the end of the
  period".
- What it did: offered Cleo Mar 1, 2027, with "There's room as soon as they want it", and **Book** took
  it with no warning. The all-clear stayed, and Dev's start still said "This place is held, and every
  offer allows for it". Planning 19 months ahead then showed the limit broken on Mon, Sep 11, 2028.
- A change of hours is hidden too. Ben is booked in place of Dev, and the helper Rosa gives up Fridays
  from Aug 7, 2028. Cleo has no start, but gets Mar 1, 2027 once Aug 7 to 11, 2028 is closed.
- So is the warning, seen in the simulated browser. Ana and Ben are booked, and Dev for Mon–Fri from
  Jul 3, 2028. Closing Jul 3 to 7, 2028 turns the warning into the all-clear, through Jul 9.

**2. A double click on a dialog's button can alter a child's hours, without a word.**

- Input: in a window of 1440 × 790, press **Book** for Cleo, and double-click the middle of **Book the
  place**, with 150 ms between the clicks.
- Right answer: Cleo is booked for Mon–Fri 8am–5pm, as the question said.
- What it did: saved her Monday as 8am–4:15pm and 4:30pm–5pm, which was still so after a reload. She's
  no longer counted in that quarter hour.
- At 1536 × 730, a double click on **Save** in Ana's unchanged details erased her Tuesday 4:15pm–4:30pm.
  At 1280 × 720 it gave her Tuesday 5:45pm–6pm. **Done** in Closures erased a quarter hour at
  1440 × 790. It happened in four of the seven window sizes that were tried.

**3. A double click on a closure's Remove can remove two closures.**

- Input: in a window of 1400 × 900, have closures on Apr 5, Apr 26 and May 17, 2027. Double-click the
  first one's **Remove**, three quarters of the way down the button. With 16 closures, its middle does
  it too.
- Right answer: only Apr 5 goes. README.md says "Removing one leaves the others".
- What it did: removed Apr 5 and Apr 26, and said only "Removed Mon, Apr 26, 2027."

**4. From a week before the helper's closed week off, her return is listed as an opening.**

- Input: the ticket's first case. Ana and Ben are booked, Rosa has no hours from Dec 20, 2027 and her
  usual ones from Dec 27, and Dec 20 to 24 is closed. Open the page on Dec 14, 17 or 22, 2027.
- Right answer: "No hours that were full open up that week", as it says on Dec 13. There's room on
  every open day before and after. README.md says that a change opens no hours that were full only
  while she's closed.
- What it did: under Dec 27, "Makes room for a child of any age where there was none: Mon 8am–5pm". On
  Dec 17 that's Mon–Thu, and on Dec 22 it's Mon–Fri.

### For the owner to decide

These look deliberate, and each was tried.

- **Should the helper's last day stretch the period, as her change of hours does?** With Ana and Ben
  booked, and Rosa leaving on Mar 1, 2028, the day after the period, Cleo is offered today. Nothing on
  her card or in "When places open" says that the place ends with Rosa.
- **Should one day over a limit block a family that has nothing to do with it?** With three children
  booked on Dec 6, 2027, a family that wants 5pm–6pm until Apr 30, 2027 gets no start.
- **Should there be a youngest age?** A baby who's due on May 3, 2027 is offered May 3, unless she
  changes "First day wanted", which begins as today.
- **Should a swipe up the page paint?** On a phone, one that begins on a day's strip doesn't scroll.
  It erased a quarter hour from two of Ana's days. Undo brings them back, if she notices.

### Tried, with nothing found

- The earliest starts on the page for 1,600 families in 400 drawn daycares, with closures, changes of
  hours and birthdays, against a separate model. All agreed, and every wait that ended had a cause.
  The model stops where the page's period does, so it can't see bug 1.
- Birthdays on Feb 29 and Aug 31, Saturday hours, and a closure from 2000 to 2099.
- Dates that are missing, reversed, half typed, Feb 30, or in the years 27, 2100 and 20277.
- Painting, Ctrl+Z, and another tab closing the date while **Book**'s question is open.
- Loading the example and undoing it, restoring a backup, a backup or saved data that's cut short, and
  full storage.
- Markup and long names, on a phone 360 pixels wide.
- 30 booked, 40 waiting and 100 closures over 36 months: 1.4 seconds to load, and about 2 to book.
