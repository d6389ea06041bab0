# Reviews

These describe the page as it was at each commit. Since then, bugs 1 and 2 of both reviews have been
fixed, illness cancels earlier advice, and "Go down now" comes into view. README.md gives the rest as
the page's rules or limits.

## January 9, 2027, at 4cf80c0

I tried the page in the simulated browser and in Chromium: illness on either side of midnight, news
overnight, double clicks, changing an earlier night, clearing and Undo, dates typed key by key, five
languages in Kathmandu's time zone, phone sizes, a 90-day flight with a month of notices, and random
steps. I also followed 2,331 drawn treks evening by evening, with drawn limits, paces and news. None
of their 14,856 days broke the nightly gain or the news, lost its plan, sat out a closure at High
Camp, or had a reminder other than the evening's first day.

Below, the first answers are given on Monday, March 1, 2027, and lodges start with that night's. "Up
to Phedi" is Phedi, Dhunga Odar, Nilo Tal, Nak Kharka, Nak Kharka, Seto Gompa, Dobhan.

### Bugs, worst first

1. **A guest who went down ill after midnight is told to cross the pass that day.**
   - Input: up to Phedi, flight March 8. At 2 a.m. on March 2, press "Someone is ill" and tick
     "Breathless while resting". At 6 a.m., answer "Where are you now?" with Nilo Tal, where the
     page sent them. At 9 a.m., withdraw the report and press "All well".
   - Right: no reminder, or "Ask us before you set off." The page has been told that they're at Nilo
     Tal. From there the pass is 1,140 m up and the walk takes 12 h 45, so rules 3 and 12 forbid it.
     The same place, chosen before midnight, does stop the reminder.
   - Seen: "Today you walk to Chiso Pani. Start before dawn to cross the pass. It takes 8 h from
     Phedi…", with its button, and the same after a reload. Likewise, a guest who went down from Seto
     Gompa to Dobhan gets "Today you walk to Bhojpatra.", which is 760 m higher, against rule 1. One
     who went down from Nak Kharka to Dobhan gets "Today you rest at Nak Kharka."
2. **A double click on a notice's bin removes the next notice too.**
   - Input: up to Phedi, flight March 15. Add "Marpo is full" for March 9 to 10, and then close the
     pass for March 2 to 3. In Chromium, double-click the bin beside Marpo.
   - Right: only Marpo's notice goes, and the verdict is still "Wait here at Phedi." Nobody chose to
     remove the closure.
   - Seen: both go, with no question and no Undo. The verdict becomes "Go on to Chiso Pani.", which
     crosses on March 2. Two clicks 150 ms apart do the same.
3. **Cleared answers can only be brought back for ten seconds.**
   - Input: up to Phedi, flight March 8. Press "Clear for the next guest", and wait 11 seconds.
   - Right: README.md says that clearing "can be undone, until a new lodge, place or flight is
     given", and names no time limit.
   - Seen: Undo has gone, and the nights and the flight are lost.
4. **A walk from the lower loop up the far side is timed as if it went over the pass.**
   - Input: Syaubari, Kodobari, Mahabhir, flight March 15. Yesterday's walk took 4 h 30, and
     today's 9 h 45. Both are half as long again as the family's.
   - Right: today's walk goes through Hawa Tar, and takes the family 6 h 30. Rule 3 says that a walk
     up the far side has no time to give. Either way they take 50% longer, and tomorrow is 3 h 45.
   - Seen: the walk is listed as "+480 m, 39 h 30 for us". Once it's timed, the page says "You're
     quick", and gives 2 h for tomorrow. Few guests would walk this way.

### For the owner to decide

Each of these is as README.md says, and could hurt a guest.

- **Should the reminder warn when news has ended the plan, though not today's walk?** Take a guest at
  Dhunga Odar, by way of the same lodges, with a flight on March 7. On March 2 the pass is closed
  until further notice. The page says "Today you walk to Phedi.", and the reminder doesn't mention
  the closure. At Phedi it says "Move your flight." Had they gone down, the lower loop would have fit.
- **Should illness in the evening cancel that evening's advice?** Take a guest at Phedi who is
  "Confused or hard to wake" and stays there. If the report is withdrawn at breakfast, they're at
  once reminded to cross the pass, by a plan made before they fell ill.
- **Should the way to help outlast midnight?** At midnight, an open help screen drops its directions
  and asks "Say where you are", even in an emergency.
- **Should the reminder say whose it is?** If nobody clears the page, the next guest is told "Today
  you walk to Chiso Pani.", even after giving their own flight and walking time.
- **Should a slip on last night's lodge lose the reminder?** Choosing another lodge and putting the
  right one straight back removes it for good.
- **Should a long closure send a guest at High Camp down?** The last ticket lets them stay. With the
  pass closed March 2 to 31 and a flight on May 30, the page advises waiting it out at 4,860 m,
  although the lower loop fits.
- **Should deleted news be noticed?** If the browser loses the saved news outright, "Wait here at
  Phedi." becomes "Go on to Chiso Pani.", over the closed pass, without a word.

## January 9, 2027, second review, at c83f501

The code hasn't changed since the review above, so its four bugs are still open. I ran the released
page in Chromium, with real keys and taps, and looked where that review didn't. Bugs 1 and 2 below
came from the keyboard and from a clock that jumps.

I found no bug in these: Back to a cached or a reloaded page, a frozen tab, blocked storage, quick
double taps on six buttons at four sizes, whether each hut on the mountain takes its own tap, years
of five digits, a three-page printout from dark mode, and 200 notices with a 90-day flight (50 ms for
a new plan). The rules' 102 tests also pass as JavaScript. Inputs are written as in the review above.

### Bugs, worst first

1. **"Somewhere else" takes the first key as the answer, which can skip a rest day.**
   - Input: Dhunga Odar, Nak Kharka, Seto Gompa, Dobhan, flight March 15. Report illness, and choose
     Seto Gompa. On March 2, withdraw the report, press "All well", and give Dhunga Odar as tonight's.
     The page asks where they slept on March 1. With the focus on "Somewhere else", and its list
     closed, type "Nilo".
   - Right: that night is Nilo Tal, as it is when the same keys are typed under "Last night". Rule 2
     then gives "Rest here at Dhunga Odar.", after 1,390 m without a rest.
   - Seen: the "N" saves Nak Kharka, and the question goes. That makes a rest day that nobody took,
     and the verdict is "Go on to Phedi." Only the list of nights shows the wrong lodge. Likewise
     "Seto" saves Simalghat, and the Down arrow always saves Tallo Bazar.
2. **If the date jumps while the page is in view, it keeps the old one for up to a minute.** That
   would happen on a laptop that sleeps and wakes without hiding the tab. I moved the page's clock,
   and didn't suspend a machine.
   - Input: Bhojpatra, Seto Gompa, Dobhan, flight March 15. Move the clock on 24 hours, and ten seconds
     later change "Tonight" to Nak Kharka. When the page asks again, press "All well" and give Nak
     Kharka.
   - Right: it's March 2, so the page first asks how everyone is, and last night stays Bhojpatra. The
     verdict is "Rest here at Nak Kharka.", for March 3. README.md says that the date is the device's.
   - Seen: for 57 seconds it says "Today is Mon Mar 1", and plans on yesterday's "All well". Nak Kharka
     replaces the night at Bhojpatra, so it ends up as two nights. The verdict is "Go on to Nilo
     Tal.", which skips the rest. In the same minute, March 2's "Today you walk to Chiso Pani." still
     shows on March 3, though the reminder must only ever be for today.

### For the owner to decide

Each of these may be meant, and could hurt a guest.

- **Should "Go down now" come into view on a phone?** At 390 by 844, report illness at Nilo Tal,
  scroll just far enough, and tick "Confused or hard to wake". The new headline and "This can kill
  within hours" are above the top of the screen. The advice in view still ends "There is a health
  post here in Nilo Tal.", and the page shows no way down from there.
- **Should a slip on a lodge lose a slow guest's pace?** Seto Gompa, Dobhan, today's walk 6 h 15,
  flight March 12, gives "Take the lower loop.", since the pass would take 9 h 40. Press Down and
  then Up on "Tonight". The lodges are as they were, the time is gone, and "The pass fits". An earlier
  ticket called the same loss a fault on the help screen.
- **Should days in hand be offered "for snow, or for more rest" when they can't be used?** Up to
  Phedi, flight March 7, with the pass closed from March 3 until further notice. The plan has one day
  in hand, and says that. A guest who rests on March 2 is then told "Move your flight."
- **Should news outlast a battery that gives out, as a report of illness does?** Up to Phedi, flight
  March 8. Close the pass for March 2 to 3, and kill the browser three seconds later. On reopening,
  "Wait here at Phedi." has become "Go on to Chiso Pani." After eight seconds the notice was kept. A
  place chosen on the help screen is lost in the same way.
- **Should the reminder say that a walk turns back?** Kodobari, Mahabhir, flight March 13. The
  evening's "For the pass, head back toward Dobhan." becomes just "Today you walk to Mahabhir." A
  guest who chose to finish the loop is 2 h 30 from the airstrip, the other way.
- **Should a printout of the other way carry the advised way's verdict?** Seto Gompa, Dobhan, flight
  March 20, with the pass closed March 5 to 12. Print the lower loop. The sheet says "Wait here at
  Seto Gompa." and to set off on March 6, above a table that walks to Dobhan on March 2.
- **Should a pace run out during a wait that the page advised?** Up to Phedi, today's walk 3 h 15,
  flight April 10, with the pass closed March 2 to 22. The crossing is planned at 8 h 30. A guest who
  does as told, and times no other walk, hears on March 22 that it takes 6 h 30.
