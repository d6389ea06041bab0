# Reviews

## January 9, 2027, at 4cf80c0

I tried the page in the simulated browser and in Chromium: illness on either side of midnight, news
overnight, double clicks, changing an earlier night, clearing and Undo, dates typed key by key, five
languages in Kathmandu's time zone, phone sizes, a 90-day flight with a month of notices, and random
steps. I also followed 2,331 drawn treks evening by evening, with drawn limits, paces and news. None
of their 14,856 days broke the nightly gain or the news, lost its plan, sat out a closure at High
Camp, or had a reminder other than the evening's first day.

Below, the first answers are given on Monday, March 1, 2027, and lodges start with that night's. "Up
to Phedi" is Phedi, Dhunga Odar, Nilo Tal, Nak Kharka, Nak Kharka, Seto Gompa, Dobhan.

### Bugs, worst first

1. **A guest who went down ill after midnight is told to cross the pass that day.**
   - Input: up to Phedi, flight March 8. At 2 a.m. on March 2, press "Someone is ill" and tick
     "Breathless while resting". At 6 a.m., answer "Where are you now?" with Nilo Tal, where the
     page sent them. At 9 a.m., withdraw the report and press "All well".
   - Right: no reminder, or "Ask us before you set off." The page has been told that they're at Nilo
     Tal. From there the pass is 1,140 m up and the walk takes 12 h 45, so rules 3 and 12 forbid it.
     The same place, chosen before midnight, does stop the reminder.
   - Seen: "Today you walk to Chiso Pani. Start before dawn to cross the pass. It takes 8 h from
     Phedi…", with its button, and the same after a reload. Likewise, a guest who went down from Seto
     Gompa to Dobhan gets "Today you walk to Bhojpatra.", which is 760 m higher, against rule 1. One
     who went down from Nak Kharka to Dobhan gets "Today you rest at Nak Kharka."
2. **A double click on a notice's bin removes the next notice too.**
   - Input: up to Phedi, flight March 15. Add "Marpo is full" for March 9 to 10, and then close the
     pass for March 2 to 3. In Chromium, double-click the bin beside Marpo.
   - Right: only Marpo's notice goes, and the verdict is still "Wait here at Phedi." Nobody chose to
     remove the closure.
   - Seen: both go, with no question and no Undo. The verdict becomes "Go on to Chiso Pani.", which
     crosses on March 2. Two clicks 150 ms apart do the same.
3. **Cleared answers can only be brought back for ten seconds.**
   - Input: up to Phedi, flight March 8. Press "Clear for the next guest", and wait 11 seconds.
   - Right: README.md says that clearing "can be undone, until a new lodge, place or flight is
     given", and names no time limit.
   - Seen: Undo has gone, and the nights and the flight are lost.
4. **A walk from the lower loop up the far side is timed as if it went over the pass.**
   - Input: Syaubari, Kodobari, Mahabhir, flight March 15. Yesterday's walk took 4 h 30, and
     today's 9 h 45. Both are half as long again as the family's.
   - Right: today's walk goes through Hawa Tar, and takes the family 6 h 30. Rule 3 says that a walk
     up the far side has no time to give. Either way they take 50% longer, and tomorrow is 3 h 45.
   - Seen: the walk is listed as "+480 m, 39 h 30 for us". Once it's timed, the page says "You're
     quick", and gives 2 h for tomorrow. Few guests would walk this way.

### For the owner to decide

Each of these is as README.md says, and could hurt a guest.

- **Should the reminder warn when news has ended the plan, though not today's walk?** Take a guest at
  Dhunga Odar, by way of the same lodges, with a flight on March 7. On March 2 the pass is closed
  until further notice. The page says "Today you walk to Phedi.", and the reminder doesn't mention
  the closure. At Phedi it says "Move your flight." Had they gone down, the lower loop would have fit.
- **Should illness in the evening cancel that evening's advice?** Take a guest at Phedi who is
  "Confused or hard to wake" and stays there. If the report is withdrawn at breakfast, they're at
  once reminded to cross the pass, by a plan made before they fell ill.
- **Should the way to help outlast midnight?** At midnight, an open help screen drops its directions
  and asks "Say where you are", even in an emergency.
- **Should the reminder say whose it is?** If nobody clears the page, the next guest is told "Today
  you walk to Chiso Pani.", even after giving their own flight and walking time.
- **Should a slip on last night's lodge lose the reminder?** Choosing another lodge and putting the
  right one straight back removes it for good.
- **Should a long closure send a guest at High Camp down?** The last ticket lets them stay. With the
  pass closed March 2 to 31 and a flight on May 30, the page advises waiting it out at 4,860 m,
  although the lower loop fits.
- **Should deleted news be noticed?** If the browser loses the saved news outright, "Wait here at
  Phedi." becomes "Go on to Chiso Pani.", over the closed pass, without a word.
