# Where to Sleep Tomorrow

A lodge family's adviser, for a made-up Himalayan trail. Say how everyone feels, where you've slept,
how long the walks took you and when you fly out. It tells you to go on, rest or take the lower
loop, and gives a bed for every night until the flight. If nothing fits, it says which flight would.
If anyone is ill, it stops planning and shows the way down to help.

To see it at work, press "All well", choose one of the three other guests, and move their flight a
day at a time. Your answers stay in your browser, so the next evening you only add one night.

The trail and the limits are fiction, and this is not medical advice. It's written in Stet, whose
pages are experimental. It needs Node 22.15 or later, and some of its tests need Chromium.

    stet run --watch    # serves the page, and prints its address
    stet test           # runs the tests
    stet prove          # proves the claims
    stet release        # writes the site to site/dist

## The rules

The numbers in bold can be set under "The family's limits".

1. **Climbing.** No bed is more than **500 m** above the one before, at any height.
2. **Rest.** A rest day is a second night in the same bed. One is due after gaining **800 m** above
   3,000 m. Someone who came up above 3,000 m faster than rule 1 allows owes one for each night
   that they skipped. Whoever is due a rest stays or goes down, and doesn't cross the pass. A night
   below 3,000 m clears what's due.
3. **Walking.** No day takes more than **7 hours** at the guest's own pace, or two more over the
   pass, and none reaches more than 700 m above its start. Nobody is planned for at less than 80%
   of the family's times.
4. **Days.** Every date from tomorrow to the eve of the flight is used once. The last is a spare day
   at the airstrip. Any others that the plan doesn't need are "in hand".
5. **Illness.** Any report of it ends the planning. It stands until someone confirms that it's
   withdrawn, whereas feeling well has to be said again each day.
6. **The way to help.** Someone who is ill and does as the page says never walks uphill, from a lodge
   or from between two. Between lodges they choose the one that they can reach without climbing,
   which on the climb from High Camp to the top is High Camp. The directions name the lodge that
   they start from. Those from Chiso Pani first tell anyone short of the top to turn round for Nilo
   Tal, by way of High Camp if they're above it.

"Go on" never sends anyone back along the lower loop. A guest on the loop whose walk tomorrow is for
the pass is told to head back toward Dobhan and, if the loop fits too, the days needed to finish it.

Of the routes that fit, the page picks the one with the easiest days and the smallest climbs, so it
may use more days than the least that it quotes. It plans for a flight up to 90 days away.

It only knows the nights that it's told of. It asks for them back to a night below 3,000 m, or to
the lodge before a rest day, or for seven nights, and assumes that there was no rest before that. A
hasty climb before those nights goes unseen. The date is the device's, and changes at midnight.

Nor does it know where anyone is: it knows only the lodge that it's told. The way to help starts
from tonight's lodge, even if that was given before setting off, so someone who hasn't got there has
to choose again. Only the directions from Chiso Pani warn that the top may still lie ahead.

## What's proved

These hold for every input. The claims are in site/src/rules.

- Every itinerary keeps rules 1 and 2, counting the nights already slept, and rule 3's limits on
  hours and height. The search itself isn't proved: its route is checked on every call, by the only
  function that can make an itinerary, and it's that check which is proved.
- Every itinerary has one day for each date between today and the flight, and ends with its only
  spare day, at the airstrip. Its days of walking, rest and in hand, and the spare one, add up to
  the days that are left.
- The advice for someone who has reported illness is always to get help, and never an itinerary.
  The way to help starts at the lodge that was given, and each step of it is lower than the last.
  Saying "All well" or asking the next guest doesn't withdraw the report.
- A plan is only made for someone who felt well today. It uses their flight, the family's limits,
  and beds that they gave for consecutive nights ending tonight.
- The verdict is the lower loop exactly when the search found time for it and not for the pass.
  It's to head back exactly when the guest is on the loop, the pass fits and tomorrow is a walk.

## What's only tested

- That the search finds a route whenever there is one, and the least days that it quotes. These are
  compared with a slow model that tries every route.
- That it picks the gentlest route, and that a plan still fits on each evening that it's followed.
- That "Go on" is said only of a walk in which no step goes back.
- The trail's paths and times, working out a guest's pace, that none of their recent nights is left
  out, and that the way down ends at a health post.
- That someone between lodges isn't sent uphill. The page's directions are followed from every lodge
  and every leg of the trail.
- All that the page shows and saves: its sentences, the table, the flags, the picture, the change of
  date, other tabs, and full or damaged storage.

## The code

site/src/rules has the rules, with no state or views, and advice.stet is the place to start.
site/src/guest.stet has what the page remembers, and site/src/views has what it shows.

The page uses Stet's look, data table, tabs, dialog, toasts, avatars and icons. It leaves out the
combobox, since a phone's own picker suits 19 lodges in four groups; extra/zoomable, since the whole
trail fits in one view; and extra/undo, since a history of the answers could undo a report of illness.
