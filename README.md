# Where to Sleep Tomorrow

A lodge family's adviser, for a made-up Himalayan trail. Say how everyone feels, where you've slept,
how long the walks took you and when you fly out. It tells you to go on, rest, wait or take the lower
loop, and gives a bed for every night until the flight. It plans around the family's news of snow on
the pass and of lodges that are full. If nothing fits, it says which flight would. If anyone is ill,
it stops planning and shows the way down to help. At breakfast, it reminds you of the day's walk.

To see it at work, press "All well", choose one of the three other guests, and move their flight a
day at a time. Your answers stay in your browser, so the next evening you only add one night.
Clearing them for the next guest can be undone for about ten seconds, unless a new lodge, place or
flight is given first.

The trail and the limits are fiction, and this is not medical advice. It's written in Stet, whose
pages are experimental. It needs Node 22.15 or later, and some of its tests need Chromium.

    stet run --watch    # serves the page, and prints its address
    stet test           # runs the tests, and with --scripts those in test/ too
    stet prove          # proves the claims
    stet release        # writes the site to site/dist

## The rules

The numbers in bold can be set under "The family's limits". If those were saved and any of the three
can't be read, the page says so and shows them, and gives no plan until someone sets one or presses
"Use our usual limits". The help screen doesn't wait for that. Where none are saved, the usual ones
apply. That's also so after the browser's data is cleared, and limits that it refused to save last
only until a reload.

1. **Climbing.** No bed is more than **500 m** above the one before, at any height.
2. **Rest.** A rest day is a second night in the same bed. One is due after gaining **800 m** above
   3,000 m. Someone who came up above 3,000 m faster than rule 1 allows owes one for each night
   that they skipped. Whoever is due a rest stays or goes down, and doesn't cross the pass. A night
   below 3,000 m clears what's due, but no plan for the pass goes down to clear it, so the least
   days that it quotes can be more than such a route would take.
3. **Walking.** No day takes more than **7 hours** at the guest's own pace, or two more over the
   pass, and none reaches more than 700 m above its start. Nobody is planned for at less than 80%
   of the family's times. A walk that goes down to a lodge below Dobhan, up the far side or out of
   Hawa Tar has no time to give, so it doesn't count toward the pace. One from the lower loop to
   the far side is an exception, and is listed under "Known limits".
4. **Days.** Every date from tomorrow to the eve of the flight is used once. The last is a spare day
   at the airstrip. Any others that the plan doesn't need are "in hand".
5. **Illness.** Any report of it ends the planning. It stands until someone confirms that it's
   withdrawn, whereas feeling well has to be said again each day, and in each new tab or after a
   reload. The report is saved apart from the other answers, so it stands if they're damaged, and
   one that can't be read still counts. The answers keep a copy, and a symptom in either counts. If
   neither could be saved, other tabs don't hear of it, and it's lost on a reload, as it is if the
   browser's data is cleared. The page then asks how everyone is.
6. **The way to help.** Someone who is ill and does as the page says never walks uphill, from a lodge
   or from between two. Between lodges they choose the one that they can reach without climbing,
   which on the climb from High Camp to the top is High Camp. The directions name the lodge that
   they start from. Those from Chiso Pani and Marpo first tell anyone short of the top to turn round
   for Nilo Tal, by way of High Camp if they're above it. Each sign of an emergency that's ticked,
   in any tab, scrolls "Go down now" into view. In an emergency at a lodge above 3,000 m that has a
   health post, the directions name that post, and give the next one down with its drop and its
   walking time. No doctor has checked the help screen, and it says so. It gives no phone number,
   and says to call the local emergency number.
7. **Nights in doubt.** Choosing a place on the help screen changes no night and no walking time. If a
   night has a lodge, and the place last chosen on that date is another, that night is in doubt. Once
   all are well, the page asks about each such night in turn, and gives no advice until it's told. A
   lodge under "Somewhere else" is only the answer once "Confirm" has been pressed. Keeping the lodge
   keeps its times. Any answer, or a change to that night by hand, settles the doubt and forgets that
   date's place. Clearing for the next guest clears every place. So does a save by a tab that still
   runs a version of the page from before places were kept.
8. **Trail news.** A notice says that the pass is closed from a first date to a last one, or until
   further notice, or that a lodge is full from a first night to a last one. Hawa Tar is never full.
   Both ends count. A new notice's dates run from today to 30 days ahead, and its last can't be before
   its first. Notices may overlap or repeat, and each holds until it's removed or its last date has
   passed. A double click or tap removes only the notice that it began on, since the spot takes no
   other click for 0.7 seconds. The same goes for an answer about a night in doubt. Notices outlast
   reloads and clearing for the next guest, and reach other tabs. If the saved news can't be read, the
   page says so, and gives no plan until someone adds a notice or confirms that there's none. Either
   way, the notices that were there are lost. News that's deleted outright looks like none, and a
   change that the browser refused to save lasts only until a reload, and only in that tab.
9. **Plans and the news.** Nobody crosses on a closed date. A plan that sends someone up to High Camp
   doesn't have them sleep there on the eve of any closed date, on the night that they arrive or on
   a later one. Whoever is at High Camp tonight may stay, and since no plan turns back midway, they
   may be kept there through a closure, however long. Nobody arrives to sleep at a lodge on a night
   that it's full. They may walk through it, and whoever slept there the night before keeps their
   bed. News changes no night, walking time or pace, and never the way to help. No lodge turns away
   someone who is ill, so the help screen neither shows the news nor waits for it.
10. **Waits.** A plan may wait at any lodge on its way. A wait is another night in the same bed when
    no rest is due, or anywhere beyond the pass. It starts the count toward a rest again. Days in
    hand stay at the airstrip.
11. **The reminder.** Where the page asks "Where are you sleeping tonight?", it first repeats the
    first day of the last plan that it gave yesterday, on the way that it advised, whichever way the
    guest was looking at. So it comes after "All well", and after any night in doubt. A walk has its
    time and its change in height, and over the pass it says to start before dawn. A night in the
    same bed is a rest or a wait, as it was in the plan. Its button gives that lodge as tonight's,
    just as the list does, and nothing else about it changes an answer. It stays all day, whenever
    tonight has no lodge, outlasts reloads and shows in other tabs. On a phone it comes straight
    after the first question. There's none if the page gave no plan yesterday, or if its last verdict
    then was to move the flight, to ask about a pony or to stay at the airstrip. A plan that's only
    in a tab that's out of sight hasn't been given. The advice is kept with the night on which it was
    given, so it goes for good when that night's lodge is changed. It goes when the page is cleared
    for the next guest, and Undo brings it back with the answers. Without that clearing, the page
    can't tell one guest from the next. It's also lost if a tab that still runs a version from before
    reminders saves an answer, and on a reload if the browser refused to save it.

    Any report of illness cancels, for good, the advice that was given before it. That holds for a
    walk, a rest or a wait, with or without a place, and even if the report was a mistake. Undo
    doesn't bring that advice back. A plan that's given after the withdrawal gets its reminder. The
    page can't cancel for a report that it has no record of: one that was lost as rule 5 says, or
    that an earlier version of the page both took and withdrew.
12. **A reminder that's out of date.** Rules 1 to 3 and 9 outrank the reminder. If its walk would now
    break one, because the news, the limits or the guest's answers have changed since, the page says
    what it had advised, and to ask the family before setting off. It then has no button. That
    includes a walk up to High Camp, if a rest or a full lodge would keep them there until the pass
    closes. The same goes for a walk that can't be checked, because the limits or the news can't be
    read or an earlier night is missing. A rest or a wait is always repeated. Other changes, such as
    to the flight, leave the reminder as it was given, with last evening's time.

"Go on" never sends anyone back along the lower loop. A guest on the loop whose walk tomorrow is for
the pass is told to head back toward Dobhan and, if the loop fits too, the days needed to finish it.
One who waits there for the pass is told those days as well.

Of the routes that fit, the page picks the one with the easiest days and the smallest climbs, so it
may use more days than the least that it quotes. It plans for a flight up to 90 days away.

If the plan without news keeps rule 9, it stays as it is. Otherwise the page picks the gentlest that
does, counting a wait as it counts a rest. Among equals it picks the one with the fewest waits, and
then the one that waits lowest, by the sum of the heights of its waits.

The verdict, the least days, the badges and the flight that's offered all count the news. Where it
raises the days that are quoted, the page also says how many they'd be without it. If the pass can't
be crossed before it closes until further notice, the page says that it's closed, offers no flight
for it, and goes by the lower loop. A guest who is too slow for the pass anyway is told both.

It only knows the nights that it's told of. It asks for them back to a night below 3,000 m, or for
21 nights if there's none, and a hasty climb before those 21 goes unseen. Beyond the pass, where no
walk climbs, tonight's is enough.

Nor does it know where anyone is: it knows only the lodge that it's told. The way to help starts
from the place last chosen today, or else from tonight's lodge, even if that was given before
setting off. So the directions come after a warning, which tells anyone who would have to climb to
that lodge to choose again, or to turn round.

A page in view follows the device's date within two seconds, even if that jumps, as when a laptop
wakes. A lodge or a walking time that's chosen for a night before it catches up isn't saved, and has
to be chosen again. A report of illness, a place on the help screen and "All well" all count, for
the device's date.

The date changes at midnight. So in the small hours, the bed that a guest is in is last night's. If
they give it as tonight's too, that makes today a rest day, and any advice to climb or to rest says
so, with both dates. Advice to wait gives the date to set off, and so does advice to go down to a
lodge that's still full today.

## Known limits

REVIEWS.md has an example of each.

- A walk from the lower loop up the far side is timed as if it went over the pass. If the guest gives
  their time for it, they're taken to be quicker than they are.
- Changing a night's lodge forgets the times of the walks to and from it, even if it's put straight
  back. A slow guest may then be planned for at the family's pace.
- A timed walk only counts for 21 days, so a pace can run out during a long wait.
- At midnight, an open help screen drops its directions and asks where they are, even in an emergency.
  "Go down now" stays.
- The reminder doesn't mention news that ends the plan but allows today's walk. Nor does it say when
  its walk turns back along the lower loop.
- Days in hand are offered "for snow, or for more rest" even when a closure means that they can't be
  used before the pass.
- A browser that's killed, as when a battery gives out, can lose a notice or a place that was given
  just before. A report of illness is kept, but one that had just been withdrawn may then not have
  canceled the advice before it.
- A printout of the other way still has the advised way's verdict above its table.

## What's proved

These hold for every input, unless the call panics. The claims are in site/src/rules, apart from
those on the page's handlers, which are in site/src/app.stet and site/src/illness.stet.

They share four gaps:

- All but the last are about the advice that's worked out from the answers. That the page passes on
  the right answers and date, and shows and saves what comes back, is only tested.
- Every itinerary that's given keeps the rules, but it isn't proved that one is found whenever there
  is one. So "doesn't fit", and the least days that are quoted, are only tested.
- Only the nights that the guest has given are counted.
- The trail's heights and times are taken as given. So are the fixed numbers in the code: 3,000 m,
  700 m, two hours more, 80%, 90 days, and 21 days for the pace.

What's proved is this:

- **Walks.** Every walk follows the trail without skipping a place, and the family's time for it is
  the sum of its legs' times in that direction.
- **Limits.** Every itinerary keeps rules 1 and 2, and rule 3's limits on hours and height.
- **Days.** Every itinerary has one day for each date between today and the flight, and ends with
  its only spare day, at the airstrip. Its days of walking, rest, waiting and in hand, and the spare
  one, add up to the days that are left.
- **News.** No itinerary crosses the pass on a closed date, or arrives at a lodge on a night that it's
  full. None has anyone sleep at High Camp on the eve of a closed date, unless they're there tonight
  and haven't left it. No news makes an itinerary break the limits or miscount the days.
- **Waits.** Another night in the same bed on the trail is called a wait exactly when rule 10 says so,
  and otherwise a rest. No wait is at the airstrip.
- **Notices.** A new one is accepted exactly when rule 8 allows it, and says what was entered.
  Removing one leaves all the others. Dropping those that are over frees no date from today on.
- **Who gets a verdict.** A guest gets one exactly when they felt well today, have no night in doubt,
  aren't at the airstrip, have given enough nights and fly in 1 to 90 days, and the limits and the
  news could be read. It uses their flight, those limits and that news, and may be that nothing fits.
  Nights that go back to one below 3,000 m are always enough, and so are 21. Only a guest who is well
  and at the airstrip, with no night in doubt, is told that they've arrived. A saved "All well" only
  counts once someone has said it in that tab. Keeping track of that, and telling whether the limits
  and the news could be read, are only tested.
- **Nights in doubt.** Choosing a place leaves every night and walking time as it was. Whoever is
  well and has a night in doubt is asked about one, and no plan counts a night that's in doubt.
  Giving a night's lodge settles that doubt and no other, and keeping the lodge keeps every time.
- **Nights.** A plan counts every night that was given, from tonight back to the first that's
  missing. The nights that the page didn't ask for can't change whether a rest is due, on any day of
  the plan. That isn't proved for a guest who has given 21 nights, or who is beyond the pass.
- **Pace.** A plan uses the guest's own: their time over the family's for the walks that they timed
  in the last 21 days, rounded up to a whole percentage, and at least 80%. Which way they walked
  between two lodges isn't proved, and is wrong from the lower loop to the far side.
- **The verdict.** If there's time for the pass and tomorrow's bed is tonight's, it's to rest when a
  rest is due short of the pass, and otherwise to wait. If there's time and tomorrow is a walk, it's
  to head back from the loop, to walk down from beyond the pass, and to go on from anywhere else. If
  only the lower loop fits, it's to take that. If neither fits, it's to move the flight when some way
  lacks only days, and otherwise to ask about a pony. A pass that can't be crossed before it closes
  until further notice is never the reason to move a flight.
- **The advised way** is the one that the verdict speaks of. When the flight has to move, it's the
  way that moves it least, by the days that are quoted.
- **Keeping the advice.** What's kept for the morning is the first day on the advised way, or nothing
  if the verdict was to move the flight or ask about a pony. It's only kept if the nights and the
  flight are still those that it was made from, and keeping it changes no lodge, walking time or
  place. Changing a night's lodge forgets that night's advice and no other's, and blank answers have
  none. That the page keeps just the verdicts that it showed is only tested.
- **The reminder.** It's dated today, starts from last night's lodge, and says what was kept with that
  night. It only comes when the page asks for tonight's lodge, and so never to someone who is ill.
  A rest or a wait that was kept is then always repeated. That a walk is repeated when nothing has
  changed is only tested.
- **A reminder that's out of date.** A walk is only repeated if, from last night's lodge, it keeps
  rules 1 to 3 by the present limits, nights and pace. It crosses no closed pass, ends at no full
  lodge, and doesn't end at High Camp on the eve of a closed date. That they wouldn't be kept there
  until a later closure is only tested. The page takes it that they're still at last night's lodge.
- **Canceled advice.** Saving a report of illness among the answers, or withdrawing it there, leaves
  no advice with any night, and changes no lodge, walking time, place or flight. Nor is any left by a
  change that was made from answers older than the report. While no report stands, saying that all are
  well cancels nothing. That the page saves in these ways, and says which answers a change was made
  from, is only tested.
- **Illness.** The advice for someone who has reported it is always to get help, and never an
  itinerary. The way to help starts from the place chosen today, or else from tonight's lodge, if
  there's either. It goes lower at each step, and ends at the first health post that it reaches.
  In an emergency above 3,000 m it always leads lower, even from a lodge that has a post.
  Putting the report and its copy together loses no symptom, and adds none. The advice is the same
  with any news, or with news that can't be read, as with none.
- **Withdrawing a report.** The page only erases the saved report of illness after a yes to "Is nobody
  ill?", and changing a symptom always leaves a report. All saving goes through six short functions,
  which app.stet lists. That each saves to the right place, and that the report is read back, is only
  tested. This proof also rests on Stet's experimental model of a page.

## What's checked as it runs

- The search isn't proved. Its route is checked on every call, by the only function that can make an
  itinerary, and it's that check which is proved. A bad route would be a panic, and not a plan.
- The pass is only called closed if some notice closes it until further notice.
- Saved limits, lodges, walking times and advice are checked against their ranges as they're read,
  and the limits for all three being there. A saved notice has to have all its parts, and its last
  date has to be from 0 to 30 days after its first. Damage that turns one allowed value into another
  goes unseen.

## What's only tested

- That the search finds a route whenever there is one, and the least days that it quotes. These are
  compared with a slow model that tries every choice of stops, rests and waits. Neither turns back
  midway. The same goes for a pass that's called closed, and for the days without the news.
- That it picks the gentlest route, with the fewest and lowest waits among equals, and keeps the plan
  without news where it can. That a plan still fits on each evening that it's followed.
- That the plan for the pass crosses it and the one for the loop doesn't, and that nobody sleeps on
  the pass.
- That beyond the pass, tonight's lodge is enough, and earlier nights wouldn't change the stops.
- That "Go on" is said only of a walk in which no step goes back.
- That someone between lodges isn't sent uphill. The page's directions are followed from every lodge
  and every leg of the trail, and from anywhere on the way to a lodge that was given beforehand.
- That "Go down now" comes into view, which is tried in Chromium at four sizes.
- That a report of illness outlasts reloads, other tabs and damaged storage, and that one saved by an
  earlier version is kept.
- That a place and a doubt outlast reloads and midnight, and that each opening of the page asks how
  everyone is. Both are tried with drawn runs of two tabs.
- That no plan is made with other limits when a character or the end of the saved ones is cut out.
- That notices outlast reloads and clearing, reach other tabs and change none of a guest's answers.
  That saved news can't be read once a character or its end is cut out, and that the help screen
  looks the same whatever the news.
- That one press removes one notice, or answers for one night in doubt. Double clicks, double taps and
  a held key are tried in Chromium.
- That the reminder outlasts reloads, reaches other tabs, goes at midnight and on clearing, and is in
  view on a phone. That its button saves just what the list would, and that showing it saves nothing.
- That the page follows a clock that jumps, and changes no night meanwhile. test/clock_jump.mjs tries
  this on the built site, in Chromium.
- All else that the page shows and saves: its sentences, the table, the flags, the picture, which
  way's tab is open, the change of date, and full storage.

## The code

site/src/rules has the rules, with no state or views, and advice.stet is the place to start.
site/src/guest.stet has what the page remembers, site/src/illness.stet keeps the report of illness,
and site/src/views has what the page shows.

The page uses Stet's look, data table, tabs, dialog, toasts, avatars and icons. It leaves out the
combobox, since a phone's own picker suits 19 lodges in four groups; extra/zoomable, since the whole
trail fits in one view; and extra/undo, since a history of the answers could undo a report of illness.
