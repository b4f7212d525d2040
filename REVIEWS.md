# Reviews

## 2027-01-08, at 713d0c1

Four bugs, each seen in the built page in Chromium. The program wasn't changed.

Unless a case says otherwise, today is Mon, Mar 1, 2027, and the period is 12 months. She's open
Mon–Fri 7am–6pm, and may have 2 children alone or 4 with a helper. There's no helper, every child was
born on Jan 1, 2023, and everyone has Mon–Fri 8am–5pm. Ana is booked, and has come since Jan 1, 2026.
Cleo is waiting, and wants to start today.

### Bugs

**1. A closure in a booked child's first week gives their place away.**

- Input: Dev is booked for Mon 8am–5pm from Mon, Sep 4, 2028, which is Labor Day. Cleo rightly has no
  start date: "Dev's is held from Sep 4, 2028". Add a closure for that one date.
- Right answer: Cleo still has no start for these hours, since every open Monday from Sep 11 would
  have three children. The spec counts children who are booked to start later, and the ticket lets her
  close on a booked first day. README.md says "A closure can't hide a full weekday at the end of the
  period".
- What it did: offered Cleo Mar 1, 2027, with "There's room as soon as they want it", and **Book** took
  it with no warning. The all-clear stayed, and Dev's start still said "This place is held, and every
  offer allows for it". Planning 19 months ahead then showed the limit broken on Mon, Sep 11, 2028.
- A change of hours is hidden too. Ben is booked in place of Dev, and the helper Rosa gives up Fridays
  from Aug 7, 2028. Cleo has no start, but gets Mar 1, 2027 once Aug 7 to 11, 2028 is closed.
- So is the warning, seen in the simulated browser. Ana and Ben are booked, and Dev for Mon–Fri from
  Jul 3, 2028. Closing Jul 3 to 7, 2028 turns the warning into the all-clear, through Jul 9.

**2. A double click on a dialog's button can alter a child's hours, without a word.**

- Input: in a window of 1440 × 790, press **Book** for Cleo, and double-click the middle of **Book the
  place**, with 150 ms between the clicks.
- Right answer: Cleo is booked for Mon–Fri 8am–5pm, as the question said.
- What it did: saved her Monday as 8am–4:15pm and 4:30pm–5pm, which was still so after a reload. She's
  no longer counted in that quarter hour.
- At 1536 × 730, a double click on **Save** in Ana's unchanged details erased her Tuesday 4:15pm–4:30pm.
  At 1280 × 720 it gave her Tuesday 5:45pm–6pm. **Done** in Closures erased a quarter hour at
  1440 × 790. It happened in four of the seven window sizes that were tried.

**3. A double click on a closure's Remove can remove two closures.**

- Input: in a window of 1400 × 900, have closures on Apr 5, Apr 26 and May 17, 2027. Double-click the
  first one's **Remove**, three quarters of the way down the button. With 16 closures, its middle does
  it too.
- Right answer: only Apr 5 goes. README.md says "Removing one leaves the others".
- What it did: removed Apr 5 and Apr 26, and said only "Removed Mon, Apr 26, 2027."

**4. From a week before the helper's closed week off, her return is listed as an opening.**

- Input: the ticket's first case. Ana and Ben are booked, Rosa has no hours from Dec 20, 2027 and her
  usual ones from Dec 27, and Dec 20 to 24 is closed. Open the page on Dec 14, 17 or 22, 2027.
- Right answer: "No hours that were full open up that week", as it says on Dec 13. There's room on
  every open day before and after. README.md says that a change opens no hours that were full only
  while she's closed.
- What it did: under Dec 27, "Makes room for a child of any age where there was none: Mon 8am–5pm". On
  Dec 17 that's Mon–Thu, and on Dec 22 it's Mon–Fri.

### For the owner to decide

These look deliberate, and each was tried.

- **Should the helper's last day stretch the period, as her change of hours does?** With Ana and Ben
  booked, and Rosa leaving on Mar 1, 2028, the day after the period, Cleo is offered today. Nothing on
  her card or in "When places open" says that the place ends with Rosa.
- **Should one day over a limit block a family that has nothing to do with it?** With three children
  booked on Dec 6, 2027, a family that wants 5pm–6pm until Apr 30, 2027 gets no start.
- **Should there be a youngest age?** A baby who's due on May 3, 2027 is offered May 3, unless she
  changes "First day wanted", which begins as today.
- **Should a swipe up the page paint?** On a phone, one that begins on a day's strip doesn't scroll.
  It erased a quarter hour from two of Ana's days. Undo brings them back, if she notices.

### Tried, with nothing found

- The earliest starts on the page for 1,600 families in 400 drawn daycares, with closures, changes of
  hours and birthdays, against a separate model. All agreed, and every wait that ended had a cause.
  The model stops where the page's period does, so it can't see bug 1.
- Birthdays on Feb 29 and Aug 31, Saturday hours, and a closure from 2000 to 2099.
- Dates that are missing, reversed, half typed, Feb 30, or in the years 27, 2100 and 20277.
- Painting, Ctrl+Z, and another tab closing the date while **Book**'s question is open.
- Loading the example and undoing it, restoring a backup, a backup or saved data that's cut short, and
  full storage.
- Markup and long names, on a phone 360 pixels wide.
- 30 booked, 40 waiting and 100 closures over 36 months: 1.4 seconds to load, and about 2 to book.

## 2027-01-08, a second look, at 71f5a5a

Four more bugs, each seen in the built page in Chromium. The program wasn't changed, so those above
still stand. The cases have the same daycare as above, but only the children that they name.

### Bugs

**5. A level stroke along one day's strip also erases the next day's hours.**

- Input: Ana is booked. So are Ben, for Mon 8am–5pm, and Dev, for Tue 8am–5pm, who both change to just
  Thu 3pm–5pm from Thu, Mar 4. That Thursday is over a limit. On a touch screen of 390 × 844, choose
  Ana, and drag from 3pm to 5pm along the middle of Thursday's strip, without moving up or down.
- Right answer: Ana has Thu 8am–3pm, and her other days are as they were. README.md says that a stroke
  "changes just the chosen quarter hours", and that it takes a drag down to cover more days.
- What it did: the rows moved under the finger, and it saved 8am–3pm for Friday too, which was still so
  after a reload. Ana is no longer counted from 3pm to 5pm on any Friday.
- It's the same at 360 × 740, and with a mouse at 1400 × 900 if today is Mar 4. It depends on how many
  labels are under the day's name, and how long they are. One change of hours, for a child called
  Charlotte, was enough at 360 × 740 when that day was today.

**6. A short stay is told to swap to a day that's full.**

- Input: Ana is booked, and Ben for Tue and Wed 8am–5pm. Cleo is waiting for Mon and Tue 8am–5pm, from
  Mon, Mar 8 to Tue, Mar 9.
- Right answer: no swap to Wednesday, since every Wednesday is full. The spec asks for a change of hours
  "that would work". Thursday and Friday have room, though they too are after her last day.
- What it did: "Or Mon, Mar 8, 2027 if they come on Wednesday instead of Tuesday." **Book** asked about
  "Mon, Wed 8am–5pm", with no warning, and the all-clear stayed. Her last day is still Mar 9, so she's
  counted on Monday alone. If she comes on Wednesday, as she was told to, there are three children:
  making Mar 10 her last day shows the limit broken.
- A long stay gets it too. With Ben on Tue–Fri, and Cleo wanting Mon and Tue from today to Tue, Jun 29,
  it's "Or Mon, Jun 28, 2027 if they come on Wednesday instead of Tuesday."
- Nor does a suggestion say that it's for just the end of a stay, though README.md has "and the page
  says so". With Ben on every day but Thursday, and Cleo wanting Mon–Fri until Fri, Jun 25, it's
  "Or Thu, Jun 24, 2027 if they do without Friday". That's one day of care, and no other day but
  Thursday ever has room.

**7. A "Start your own" form that was left open wipes out another tab's daycare, without asking.**

- Input: on a first visit, press **Start your own**, and leave the form open. In a second tab, start
  your own, and add Ana. Go back to the first tab, and press **Save** in its form, "Your license".
- Right answer: Ana stays, or the page asks "Replace everything that's here?", as it does whenever
  there's something to lose before the form opens. README.md says that if another tab changes the
  license while its form is open, "saving it changes only the fields that were edited".
- What it did: emptied the daycare in both tabs, with no question. Undo in the first tab brings Ana back,
  but it's off in the second. Once the first is reloaded, nothing on the page does.

**8. "When places open" lists an opening in hours that were never full.**

- Input: Ana's last day is Fri, Aug 27, and Dev is booked from Mon, Aug 30. Nobody else is booked, so
  there's one child on every day, and the calendar shows room for any age all year.
- Right answer: "No hours that were full open up that week", as it says without Dev.
- What it did: under "Ana leaves", "Makes room for a child of any age where there was none: Mon–Fri
  8am–5pm". Counting Dev may be meant, but there was room, and there's no more of it afterward.
- It says the same of a helper who starts on the day that a second child does, and the like of an
  infant's birthday in the week before another infant starts. No closure is needed, unlike in bug 4.

### For the owner to decide

Each was tried.

- **Should Book say that a family would lose its only suggestion?** Ana is booked, and Ben for Fridays.
  Cleo has no start, but could come today without Friday. Booking Eli for Mon–Thu takes that away, and
  the question doesn't name her.
- **Should "Replace everything" promise Undo "until you close or reload the page"?** Any change in
  another tab turns Undo off too, and then the page can't bring back what was replaced.
- **Is a night one visit?** A family wants Mon 7pm to Tue 7am, and Monday's last hour is full. It's
  offered a start "if they leave at 11pm on Mon", and would be due back at midnight.
- **Should a click on the calendar show just that week?** It does for 12 months at 1400 pixels wide.
  Toward either end it's a week out for 36 months, and up to three at 390 pixels.

### Tried, with nothing found

- Ctrl+Z in the forms for details, hours, a change, closures and the license, and in **Book**'s question.
- Reordering the waiting list by keyboard and by dragging, and undoing it.
- Midnight passing while **Book**'s question is open, and going Back to the page after another tab booked.
- Four languages and time zones, from UTC−11 to UTC+14, and the age that's shown at a short month's end.
- An infant age that's blank, 0, 37, 1.5, 1e1 or in Arabic digits, and an emoji at a name's length limit.
- Backups with no closures or changes in them, with a byte-order mark, empty, or of other JSON.
- 14 children with 24 changes each, 60 who have left and 15 waiting, over 36 months: 1.8 seconds to load,
  and 0.8 for a stroke.
