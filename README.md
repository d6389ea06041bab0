# Where to Sleep Tomorrow

This page helps a lodge family on a made-up Himalayan trail to tell its guests whether there's still
time to cross the pass. A guest says how everyone feels, where they've slept, how long the walks took
and when they fly out. The page tells them to go on, rest, wait or take the lower loop, and gives a bed
for every night. It plans around snow and full lodges, and if nothing fits, it says which flight would.
At breakfast it repeats the day's walk. If anyone is ill, it shows the way down to help instead.

The trail and the limits are fiction, and this is not medical advice.

## Running it

The page has no server. It's written in Stet, whose pages are experimental. You need Node 22.15 or
later, and Chromium for some tests.

    stet run --watch    # serves the page, and prints its address
    stet test           # takes about 13 minutes, and with --scripts runs test/ too
    stet prove          # proves the claims
    stet release        # writes the site to site/dist

## An example

1. With nothing saved, press "All well".
2. Choose Nak Kharka for "Tonight", Seto Gompa for "Last night" and Dobhan for "2 nights ago".
3. Press the + beside the flight's date eight times.

On any date, the page then says:

> **Rest here at Nak Kharka.**
>
> You've gained 900 m above 3,000 m without a rest day, and we call for one at 800 m.
>
> The pass needs at least 7 days with the spare one, and you have 7.

Press − once, and it says "Take the lower loop."

## What's proved

These hold for every input, unless the call panics. [The rules](#the-rules) are below.

- **Walks** follow the trail without skipping a place, and the family's time is the sum of their legs'
  times in that direction.
- **Limits.** Whatever the news, every itinerary keeps rules 1 and 2, and rule 3's limits on hours
  and height. It names rests and waits as rule 2 says, and has no wait at the airstrip.
- **Days.** Every itinerary has one day for each date between today and the flight, and ends with
  its only spare day, at the airstrip. Its kinds of day add up to the days that are left.
- **News.** No itinerary crosses on a closed date, or arrives at a lodge that's full. None has anyone
  sleep at High Camp on the eve of a closed date, unless they're there tonight and haven't left.
- **Notices.** A new one is accepted exactly when rule 8 allows it, and says what was entered.
  Removing one leaves the others. Dropping those that are over frees no date from today on.
- **Who gets a verdict.** A guest gets one exactly when they felt well today, have no night in doubt,
  aren't at the airstrip, have given enough nights and fly in 1 to 90 days, and the limits and the
  news could be read. It uses that flight, those limits and that news, and may be that nothing fits.
  Nights back to one below 3,000 m are always enough, and so are 21. Only a guest who is well and at
  the airstrip, with no night in doubt, is told that they've arrived. A saved "All well" only counts
  once it's said in that tab. Tracking that, and telling what could be read, are only tested.
- **Nights.** A plan counts every night from tonight back to the first that's missing. Those that
  weren't asked for can't change whether a rest is due on any of its days. That isn't proved after
  21 nights, or beyond the pass.
- **Nights in doubt.** Choosing a place changes no night or time. Whoever is well and has a night in
  doubt is asked about one, and no plan counts such a night. Giving its lodge settles just that doubt,
  and keeping the lodge keeps every time.
- **Pace** is the guest's time over the family's for the walks timed in the last 21 days, rounded up
  to a whole percentage, and at least 80%. Which way they walked between two lodges isn't proved, and
  is wrong in the first of the known limits.
- **The verdict.** If the pass fits and tomorrow is a stay, it's to rest when that's due short of the
  pass, and otherwise to wait. If tomorrow is a walk, it's to head back from the loop, to walk down
  from beyond the pass, and otherwise to go on. If only the lower loop fits, it's to take that. If
  neither fits, it's to move the flight when some way lacks only days, and otherwise to ask about a
  pony. A pass that's called closed never moves a flight. The advised way is the verdict's, or the one
  that moves the flight least by the days quoted.
- **Keeping the advice.** What's kept for the morning is the first day on the advised way, or nothing
  if no way fits. It's only kept with the nights and the flight that it was made from, and changes no
  lodge, time or place. Changing a night's lodge forgets just that night's advice, and blank answers
  have none. That only verdicts that were shown are kept is only tested.
- **The reminder** is dated today, starts from last night's lodge, and says what was kept with that
  night. It only comes when the page asks for tonight's lodge, and so never to someone who is ill.
  A rest or a wait is then always repeated. A walk is only repeated if it keeps rules 1 to 3 by the
  present limits, nights and pace, crosses no closed pass, and ends neither at a full lodge nor at High
  Camp on the eve of a closed date. That takes them to be still at last night's lodge. It's only tested
  that a walk is repeated when nothing has changed, and that they wouldn't be kept at High Camp until
  a later closure.
- **Canceled advice.** Saving or withdrawing a report among the answers leaves no advice, and changes
  no lodge, time, place or flight. Nor is any left by a change made from answers older than the
  report. While no report stands, "All well" cancels nothing. That the page saves in these ways, and
  says which answers a change was made from, is only tested.
- **Illness.** Whoever has reported it is told to get help, and gets no itinerary. No news changes
  that advice. The way to help starts where rule 14 says, goes lower at each step, and ends at the
  first health post that it reaches. In an emergency above 3,000 m it always leads lower, even from a
  post. Putting the report and its copy together loses no symptom, and adds none.
- **Withdrawing a report.** The page only erases it after a yes to "Is nobody ill?", and changing a
  symptom always leaves a report. All saving goes through six functions, which app.stet lists. That
  each saves to the right place, and that the report is read back, is only tested. This rests on
  Stet's experimental model of a page.

The proofs share four gaps:

- All but the last are about the advice that's worked out from the answers. That the page passes on
  the right answers and date, and shows and saves what comes back, is only tested.
- The search isn't proved. A proved check judges its route on every call, so a bad route would be a
  panic and not a plan. But "doesn't fit" and the least days are only tested. The pass is only called
  closed if a notice closes it until further notice, which is checked on every call too.
- Only the nights that the guest has given are counted.
- The trail's heights and times are taken as given. So are the code's fixed numbers: 3,000 m, 700 m,
  two hours more, 80%, 90 days, and 21 days for the pace.

## What's only tested

- The search finds a route whenever there is one, picks it by rule 6, and is right about the least
  days, with or without news, and about a closed pass. A slow model checks this by trying every choice
  of stops, rests and waits. Neither turns back midway.
- A plan still fits on each evening that it's followed. Only the plan for the pass crosses it, and
  nobody sleeps on it. Beyond it, earlier nights wouldn't change the stops. "Go on" never goes back.
- Nobody between lodges is sent uphill. The directions are followed from every lodge and leg, and from
  anywhere on the way to a lodge that was given beforehand.
- Rules 11, 15, 17 and 22 are tried across reloads, midnight and other tabs, partly with drawn runs
  of two tabs. A report also outlasts damaged storage, and one from an earlier version is kept.
- Saved news with a character or its end cut out can't be read. After such a cut in the saved limits,
  no plan is made with other ones. News changes no answer, and nothing on the help screen.
- The reminder's button saves just what the list would, and showing it saves nothing.
- In Chromium, "Go down now" and the reminder come into view. A double click, a double tap or a held
  key acts once. The built site follows a clock that jumps, and changes no night meanwhile.
- All else that the page shows and saves is only tested too: its sentences, the table, the flags, the
  picture, which way's tab is open, the change of date, and full storage.

## The rules

### Planning

The numbers in bold can be set under "The family's limits".

1. **Climbing.** No bed is more than **500 m** above the one before, at any height.
2. **Rests and waits.** A rest day is a second night in the same bed. One is due after gaining
   **800 m** above 3,000 m. Someone who came up above 3,000 m faster than rule 1 allows owes one for
   each night that they skipped. Whoever is due a rest stays or goes down, and doesn't cross the pass.
   A night below 3,000 m clears what's due. A second night is a wait if no rest is due, or anywhere
   beyond the pass. A plan may wait at any lodge on its way, which restarts the count toward a rest.
3. **Walking.** No day takes more than **7 hours** at the guest's own pace, or two more over the
   pass, and none reaches more than 700 m above its start. Nobody is planned for at less than 80%
   of the family's times. A walk down to a lodge below Dobhan, up the far side or out of Hawa Tar has
   no time to give toward the pace, except in the first of the known limits.
4. **Days.** The flight may be up to 90 days away. Every date from tomorrow to its eve is used once.
   The last is a spare day at the airstrip. Any that the plan doesn't need are "in hand", and spent
   there too.
5. **Nights.** The page asks for nights back to one below 3,000 m, or for 21 if there's none. Beyond
   the pass, where no walk climbs, tonight's is enough.
6. **The route.** Of those that fit, the page picks the one with the easiest days and the smallest
   climbs, so it may use more days than the least that it quotes. If the plan without news keeps rule 9,
   it stays. Otherwise the gentlest that does is picked, counting a wait like a rest. Among equals it's
   the one with the fewest waits, and then the least sum of their heights. No plan turns back midway.
7. **The lower loop.** "Go on" never sends anyone back along it. A guest there whose walk tomorrow is
   for the pass is told to head back toward Dobhan. If the loop fits too, they're told the days needed
   to finish it, and so is one who waits there for the pass.

### Trail news

8. **Notices.** A notice closes the pass from a first date to a last one or until further notice, or
   says that a lodge other than Hawa Tar is full from a first night to a last one. Both ends count.
   A new notice's dates run from today to 30 days ahead, and its last can't be before its first.
   Notices may overlap or repeat, and each holds until it's removed or its last date has passed.
9. **Plans and the news.** Nobody crosses on a closed date. Nobody who is sent up to High Camp sleeps
   there on the eve of one, on arriving or later, but whoever is there tonight may stay. Nobody arrives
   to sleep at a lodge that's full. They may walk through it, and whoever slept there the night before
   keeps their bed. News changes no night, walking time or pace.
10. **The verdict and the news.** The verdict, the least days, the badges and the flight that's
    offered all count the news. Where it raises the days, the page also gives them without it. If the
    pass can't be crossed before it closes until further notice, the page calls it closed, offers no
    flight for it, and goes by the lower loop. A guest who is too slow for it anyway is told both.

### Illness

11. **A report** ends the planning, and stands until someone confirms that it's withdrawn. "All well"
    has to be said again each day, in each new tab and after a reload. The report is saved apart from
    the other answers, so it stands if they're damaged, and one that can't be read still counts. The
    answers keep a copy, and a symptom in either counts.
12. **Canceled advice.** Any report, even a mistaken one or one with no place, cancels for good the
    walk, rest or wait that was advised before it. Undo doesn't bring that back. A plan that's given
    after the withdrawal gets its reminder.
13. **The help screen** doesn't wait for the limits or the news. No lodge turns away someone who is
    ill, so news neither shows there nor changes the way. Each sign of an emergency that's ticked, in
    any tab, scrolls "Go down now" into view. The screen says that no doctor has checked it. It gives no
    phone number, and says to call the local emergency number.
14. **The way to help** never has anyone who does as it says walk uphill. Between lodges they choose
    the one that they can reach without climbing, which is High Camp on the climb from there to the top.
    - The directions name their start. It's the place last chosen today, or else tonight's lodge, even
      if that was given before setting off.
    - So they first warn anyone who would have to climb there to choose again, or to turn round. Those
      from Chiso Pani and Marpo tell anyone short of the top to turn round for Nilo Tal, by way of High
      Camp if they're above it.
    - In an emergency at a health post above 3,000 m, they name that post, and give the next one down
      with its drop and its walking time.
15. **Nights in doubt.** Choosing a place on the help screen changes no night or walking time. A night
    is in doubt if it has a lodge, and the place last chosen on that date is another. Once all are well,
    the page asks about each in turn, and gives no advice until it's told. A lodge under "Somewhere
    else" only counts after "Confirm". Keeping the lodge keeps its times. Any answer, or a change to
    that night by hand, settles the doubt and forgets that date's place.

### The reminder

16. **What it says.** It repeats the first day of yesterday's last plan, on the way that was advised,
    whichever the guest was looking at. A walk has its time and its change in height, and over the pass
    it says to start before dawn. A stay is a rest or a wait, as it was in the plan. Its button gives
    that lodge as tonight's, just as the list does, and nothing else about it changes an answer.
17. **When it shows.** It comes just before "Where are you sleeping tonight?", and so after "All well"
    and any night in doubt. On a phone it follows the first question. It stays all day, whenever
    tonight has no lodge. There's none if no plan was given yesterday, or if the last verdict then was
    to move the flight, ask about a pony or stay at the airstrip. A plan in a tab that's out of sight
    hasn't been given. Changing the lodge of the night on which it was given removes it for good.
18. **When it's out of date.** If changed news, limits or answers make its walk break rules 1 to 3 or
    9, the page says what it had advised, and to ask the family before setting off. It then has no
    button. That includes a walk to High Camp, if a rest or a full lodge would keep them there until the
    pass closes. It also includes one that can't be checked, because the limits or the news can't be
    read or an earlier night is missing. A rest or a wait is always repeated. Other changes, such as to
    the flight, leave the reminder as it was given, with last evening's time.

### The page

19. **The date.** A page in view follows the device's date within two seconds, even if that jumps.
    A night's lodge or time that's chosen before it catches up isn't saved. A report of illness, a place
    on the help screen and "All well" do count, for the device's date.
20. **The small hours.** The date changes at midnight, so the bed that a guest is then in is last
    night's. Giving it as tonight's too makes today a rest day, and any advice to climb or to rest says
    so, with both dates. Advice to wait, or to go down to a lodge that's still full today, gives the
    date to set off.
21. **Double clicks.** After a click or tap that removes a notice or settles a doubt, the spot takes
    no other for 0.7 seconds.
22. **Saving and clearing.** The answers, the reminder, the limits and the notices outlast reloads and
    reach other tabs. Clearing for the next guest removes just the answers, the places and the reminder.
    Undo brings them back for about ten seconds, unless a new lodge, place or flight is given first.
23. **Damage.** Saved limits, lodges, times, advice and notices are checked as they're read, for their
    ranges, and limits and notices for missing parts. If any limit can't be read, the page says so,
    shows them, and gives no plan until someone sets one or presses "Use our usual limits". If the news
    can't, it says so, and gives no plan until someone adds a notice or confirms that there's none.
    Either loses the old notices. Where nothing is saved, the usual limits apply and there's no news.
24. **Earlier versions of the page.** What they saved still opens, including a report of illness.
    A save by a tab that still runs one from before places were kept clears every place, and one from
    before reminders loses the reminder. A report that one both took and withdrew cancels no advice.

## Known limits

- A walk from the lower loop up the far side is timed as if it went over the pass. A guest who times it
  is taken to be quicker than they are.
- Changing a night's lodge forgets its reminder and the times to and from it, even if it's put straight
  back. A slow guest may then be planned for at the family's pace.
- A timed walk only counts for 21 days, so a pace can run out during a long wait.
- The page only knows the nights and the lodge that it's told of. A hasty climb before the last 21
  nights goes unseen.
- No plan for the pass goes below 3,000 m to clear a rest, so the least days can be more than such a
  route would take.
- Whoever is at High Camp tonight may be kept there through any closure, even if the lower loop fits.
- Days in hand are offered "for snow, or for more rest" even when a closure means that they can't be
  used before the pass.
- At midnight, an open help screen drops its directions and asks where they are, even in an emergency.
  "Go down now" stays.
- The reminder doesn't mention news that ends the plan but allows today's walk, or that its walk turns
  back along the lower loop. Unless the page is cleared, the next guest gets it too.
- A printout of the other way still has the advised way's verdict above its table.
- A change that the browser refuses to save lasts only until a reload, and only in that tab. That
  includes a report of illness, if its copy can't be saved either.
- Saved data that's deleted outright looks like none, so its loss goes unnoticed.
  After a report is lost in either way, the page asks how everyone is, but can't cancel advice for it.
- Damage that turns one allowed value into another goes unseen.
- A browser that's killed can lose a notice or a place that was just given. A report of illness is kept,
  but one that had just been withdrawn may not have canceled the advice before it.

## The code

site/src/rules has the rules and their claims, with no state or views.

- Start with `advise` in advice.stet, which turns the answers into help, a question or a plan.
- answers, diary and health hold what a guest has said, and limits and news what the family has.
- trail, walks, pace, rest and dates do the sums, and trip says which walks are allowed.
- search proposes stops, itinerary checks them, outlook gives the verdict, and reminder repeats it.

site/src has what the page remembers, and site/src/views has what it shows.

- app is the page, with the claims about all its handlers, and clock has today's date.
- guest has the answers, saved_answers saves them, and family has the limits and the news.
- illness saves the report and its copy, and says why there are two.
- adviser has the present advice, and keeps it for the morning.

The tests share rules/fixtures.tests and views/evening.tests. The spec functions, what claims spell out
and the slow model in rules/search.tests look like copies of the code. Keep them apart from it, so that
one slip can't change both.

The page uses Stet's look, data table, tabs, dialog, toasts, avatars and icons. It leaves out the
combobox, since a phone's own picker suits 19 lodges in four groups; extra/zoomable, since the whole
trail fits in one view; and extra/undo, since a history of the answers could undo a report of illness.
