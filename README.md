# Zucchini over the Fence

Everybody on the street has too many zucchini. Lob one over the fence, and whoever finds it hurls it
on, until it reaches someone who wants that size, or comes home. It's a puzzle game in HTML and SVG,
with 12 handmade streets, 48 that are grown from seeds, and an editor for making your own.

Pick a zucchini, drag in the street or use the sliders to aim, and press **Throw**. Slide the
**binoculars** to see how a yard's owner would throw from any spot. A street earns a star for an
empty basket, one if nothing came home, and one for doing without Undo and hints. The **?** button
has the rules and the keys. The browser keeps your stars, and the street that you left half played.

    stet run --watch    # serves it at http://127.0.0.1:8080
    stet test           # needs Node 22.15 or later, and Chromium
    stet prove
    stet release        # writes the site to site/dist, to be served at the top of a site

It's written in Stet, whose pages are experimental. It has only been tried in Chromium. On a phone that's held
sideways, Throw and the street don't fit on the screen together. `/index.html` isn't an address of the game.

## The rules

SPEC.md is the brief, and these add to it. Ten must always hold:

- A win never earns "No undo or hints" if you've had a hint since you opened that street or last won it.
- A hint on the remembered street costs the third star in whichever tab wins it, and pressing Hint with no
  route left never does.
- While the last zucchini is on its trip, nothing about Undo tells you how it will end.
- Stars that you've already earned are all kept.
- Every street that you're given to play can be won, whether you made it or opened a link.
- A link gives your friend exactly the street that you're on.
- Nothing that you do with made streets changes your stars on the 60.
- Coming back to the remembered street never loses a throw that stands, or makes one twice.
- Back and Forward give the game that a reload would.
- Remembering or forgetting a game never changes your saved stars or My streets.

### The street

- **"The same one twice" lasts for the whole street.** Someone who threw a zucchini on will send it
  home if it reaches them on a later throw too. Undo and Start over make them forget.
- **"Before the rest come flying back" is a limit of three.** The third throw that comes home loses
  the street. One that lands in your own yard counts, whoever threw it.
- **A zucchini is returned by balloon,** since a neighbor's own throw never varies.
- A neighbor has at most one wish, and lets go of a zucchini at hand height above where it stopped.
- A zucchini that's wedged between a treetop and the end wall drops through the leaves. That can only
  happen on a made street.
- **The binoculars look at one stop.** They show a neighbor throwing it on who would send it home
  after having it earlier on that trip.

### Hints, Undo and starting over

- **A hint** gilds the spots from which the one in your hand is kept and the street can still be won.
  So there are none once no route is left.
- **Hint does nothing, and costs nothing, while it's grayed out,** as it is while "No route left" shows. That
  goes for the H key too, and for a press in the moment before the card appears, which brings the card at once.
- **A hint costs the third star until you've won the street or opened it afresh.** Start over, Try
  again and the R key don't give it back, however often they're pressed. They take the golden grass
  away, keep your aim, and forgive an Undo. How to play names the three stars, and warns of this.
- **Starting again after a win,** by any of those or by Play again, clears the hint and puts the aim
  back to the street's opening aim. A win counts from the moment that it's thrown, so that goes for
  starting over during the winning trip too.
- **A reload, Back, Forward or coming from another street opens any street but the remembered one afresh.** A
  player who remembers a hint's numbers can then put them in again, and earn the star. That's the limit of
  the rule.
- **There's no Undo while the basket's last zucchini is on its trip,** however that will end. The button
  is grayed out, and the U key does nothing. Undo works again once it has come home, and during any
  other trip, but not after a win.
- **An undone throw doesn't count as having come home,** so Undo costs one star and not two.
- **Start over doesn't ask first.** It, or the R key, discards a half-played street at once.

### Picking up where you left off

- **A street is half played** when at least one throw stands and it isn't won. A lost one is too.
- **The browser remembers one:** the street on which you last threw, be it one of the 60 or a made one.
  Only a throw on another street replaces it, even a throw that wins there. It's forgotten once you win
  it, start it over or undo every throw.
- **Coming back to it carries on,** by a reload, Back, the list or its address. The basket, the wishes, the
  throws that came home and who has seen which zucchini are as you left them, and Undo can take back every
  throw. A trip that you left has ended, and a lost street shows its card. The sliders show the last throw
  that stands, and your hand has what it had just after that throw.
- **Back and Forward open the street as a reload does,** even if the browser kept the page as you left it.
  Switching between tabs or apps changes nothing on the screen.
- **A hint or an Undo still costs the third star,** even one that came after the last throw. The golden
  grass is gone until you press Hint again.
- **The line under the street** says "Picked up where you left off.", and then tells the last trip. That
  lasts until you throw, undo, ask for a hint or start over.
- **The bare address opens the remembered street,** or else the first that's unfinished. So does an address
  that names no street.
- **With two tabs, the last to throw is remembered,** and neither changes the game on the other's screen.
  Undo and Start over only change what's remembered in a tab that has that very game, with the same
  throws.
- **A hint on the remembered street costs the third star in whichever tab wins,** so long as that street has
  stayed the remembered one since. That's the limit. Once it's replaced or forgotten, the hint only counts in
  the tab that asked, and in any that had picked up the game with it. No other tab shows the golden grass.
- **If the remembered game can't be read,** the street opens afresh, with no message. If it names no street
  that can be played, the bare address opens the first that's unfinished.
- **If the browser won't save, the game still plays,** and nothing is remembered. An older game isn't kept
  in its place, since that would lack a throw.
- **A browser that crashes or is killed outright** may not have written its last minute to disk. That goes
  for the remembered game as it does for stars. Closing or reloading a tab loses nothing.

### Your stars, and the list of streets

- **A win is saved as it's thrown,** and each street keeps its best.
- **The list shows all 60 streets,** each with its number, name, faces and stars. Numbers 13 to 60 have
  a heading of their own, and a link to the first of them that's unfinished. The list opens without a
  wait, with the street that you're on marked and in view. Close and the total of stars stay in view as
  it scrolls. Picking the street that you're on only closes the list.
- **Damaged stars aren't rescued.** One bad entry, as after an edit by hand, makes the page start from
  none on every street, without saying so. The next win replaces them, and the old text is kept under
  the key `progress.unread`. Made streets' stars are under `layout_progress`, and fare the same, apart.
- **Two wins at the same instant don't matter.** A browser has no lock on its storage, so if two tabs
  save a win within a few milliseconds, one of those wins can be lost.

### Making a street

- **Make a street,** in the list's header, opens the editor on a copy of the street that you're on, name
  and all. Its picture follows each change, and the game's keys do nothing there. Cancel or Escape goes
  back to the list, and leaves the game and My streets as they were.
- **The editor's work goes without a question** on Escape or a reload.
- **The limits:**
  - A name of 1 to 30 characters, not counting spaces at its ends, which are dropped. An emoji, or a
    letter with its accents, is one character.
  - Three to six yards, in any order. Exactly one is yours, and no neighbor appears twice.
  - Each neighbor wishes for one size or none, and somebody has a wish. The basket has one zucchini for
    each wish, from left to right.
  - A neighbor's yard may have one thing: a shed that tips left or right, a trampoline or a tree. Its
    middle is 80 from the yard's left end, halfway along, or 80 from its right end.
  - Any fence between two yards may be tall. A yard that's moved takes along the fence on its right.
- **After each change,** the editor says "This street can be won", or names every wish that no order of
  throws can fill. It never shows the route. While it works that out it says so, and you can go on editing.
- **Save and play** is on only when the street as it now stands keeps the limits, can be won and has room
  in My streets. Otherwise the reason is in view. If the browser won't save it, the editor says so, and
  stays open.

### My streets

- **The list shows them first,** newest at the top, with name, faces and stars. Edit replaces one in its
  place, and Delete asks first. A street that's deleted while you play it stays open.
- **None is listed twice.** Saving one with the same name and layout as another leaves that one where it
  is. An edit that makes two the same leaves one, in the edited one's place.
- **There's room for 40.** A 41st is refused, with the reason, and none is dropped. Two tabs that each
  save a 40th within a few milliseconds may both succeed.
- **Saving in one tab never loses a street that another saved.** If the one that you're editing has been
  changed or deleted in another tab meanwhile, yours is saved as a new one.
- **A saved street that can't be read,** as after an edit by hand, isn't listed, and harms no other.

### Playing a made street

- **Every rule holds as on the 60,** but the winning card has no "Next street".
- **Its address is its link,** so a reload or Back comes back to it. It's remembered when it's half played,
  whether or not it's in My streets, and that doesn't put it there. Save and play on the very street that
  you're on, with nothing changed, is like Start over, and doesn't give back a hint's star. After any
  change, even to the name alone, it's another street.
- **It's checked as it opens,** even from My streets. That takes under a second, and mostly no time.
- **Stars belong to the layout,** which is everything but the name. Renaming keeps them, a new layout has
  none, and one that's changed back, or deleted and made again, has its old ones. They're saved even if
  you haven't kept the street. They don't count in the list's total, even on a copy of one of the 60.

### Links

- **Copy link** copies the street's address, and says so. If the browser won't copy, it shows the address
  in a dialog, which closes when you leave the street.
- **A link's street joins My streets only on Keep this street.**
- **A link that's cut short, breaks the limits or can't be won is refused.** The page says which, offers
  the list, and changes nothing that's saved. Words that aren't in the form below break the limits.
- **Punctuation that sticks to a link's end is ignored.** That's any run of spaces and of
  `. , ; : ! ? ) ] > " '` after the closing `.end`. It's the same street in every way, and Copy link gives its
  address without them. A link with anything else stuck there is refused. In an address, `+` is a space.

Old links have to go on working, so this form never changes. A new one would begin with another number.

    /?made=1.NAME.YARD.YARD.YARD.end
    /?made=1.5465737420526f77.walt-small.you.gus-tree-left-tall.mabel-medium.end

`NAME` is the name's UTF-8 bytes in hex, which here is "Test Row". There's a `YARD` for each yard, from
left to right, which is these words in this order, joined by `-`:

| Word | It's one of | It's left out if |
|-|-|-|
| The owner | `you` `mabel` `gus` `priya` `otto` `june` `hank` `lucia` `walt` `noor` | |
| The wish | `small` `medium` `giant` | there's no wish |
| The thing | `shed_left` `shed_right` `trampoline` `tree` | there's no thing |
| Where the thing is | `left` `middle` `right` | there's no thing |
| The fence on its right | `tall` | it's low, or this is the last yard |

## How the rules are checked

### Proved

The proofs are about the rules, and stop at the page. What the page draws, when it uses a rule and what it
passes to one are only tested. Nor do they cover a crash, as there would be on a street with no yard of yours.

The game, for every street and every throw (street.stet, trip.stet and game.stet):

- Your throw leaves your own yard as you aimed it, and every throw stops where its flight on that
  street does.
- Each throw after yours is by the owner of the yard where the zucchini stopped, from that spot,
  with that neighbor's own angle and strength. The owner of the last yard ends the trip.
- A neighbor keeps a zucchini only if it's the size that they wished for, and never keeps two.
  Nobody throws on one that would fill their wish.
- Nobody throws on a zucchini that they've thrown before, on that trip or an earlier one. They
  return it, and nobody returns one that they haven't had.
- The number of zucchini never changes, and nor does any one's size. Each is either in your basket
  or with the neighbor where its last trip ended, and a throw moves no other.
- Every chain of throws ends.
- A street is won just when the basket is empty, and is otherwise lost once three throws have come
  home. After that, no throw is accepted. Until then, any that's in the basket can be thrown.

Playing a street in one tab, and its stars (attempt.stet, stars.stet and progress.stet):

- Whenever you can throw, the one in your hand is in the basket, and it's the one that's thrown.
- Undo gives back exactly the game before the last throw, however many are undone, with that
  zucchini and its aim. It's refused before the first throw, after a win and while the last zucchini
  is on its trip, and at no other time. During a trip, that never depends on how you aimed.
- The first star is earned just when the basket is empty. The second also needs that no throw came
  home, and the third that no hint or Undo counts against you.
- Once you've had a hint, the next win can't earn the third star, however often you start over. That's
  proved for as long as the street stays open. Opening it afresh, as by Start over and a reload, clears the hint.
- Starting over forgives an Undo and takes the golden grass away. After a win, and only then, it also clears
  the hint's cost and gives the opening aim.
- Asking for a hint leaves the same one in your hand.
- Saving a win uses a rule that keeps the better of that street's old and new stars, and changes no other's.
  That saving does nothing more, and that a made street's win stays apart from the 60, are only tested.
- Nothing writes to the browser's storage but a win, My streets, the half-played street and the Mute button.
  My streets never writes over your stars. That Mute doesn't is only tested.

Picking up where you left off (attempt.stet, bookmark.stet and half_played.stet):

- A saved game reads back as exactly the game that you left, and Undo can take back every throw. None is
  lost or made twice, and a hint or an Undo still counts. A game that's won or has no throws is never picked up.
- After a throw, the game to remember is the one that you threw in, or none if it's won. It replaces any
  other, even a longer game of the same street.
- Undo and Start over change the remembered game only if they were pressed in that very game, and forget it
  once no throw stands. No other move loses a remembered throw, though a save that fails drops them all.
- A hint on the remembered street stays in the saved game for as long as that street is remembered, so it
  costs the star whenever that game is picked up. A winning throw in any tab loses the third star if the
  saved game is of that street and has a hint, and no other saved game costs it anything.
- Remembering or forgetting a game never writes over your stars or My streets.
- It isn't proved that the page saves after each move, or reads the saved game at each throw and whenever you
  come back. Those are only tested.

Made streets (design, trial, link, shelf and my_streets, with proofs/):

- A street passes the check of its limits just when it keeps them. Its yards, wishes and basket are
  those of its layout, in order. Where its things and tall fences stand is only tested.
- A made street can be saved or opened only if it keeps the limits, and the check has won that very street,
  by throws that you're able to make.
- When the check says that some wishes can't be filled, no order of throws fills any of them. That it always
  comes to an answer, and names at least one wish when it refuses a street, are only tested.
- The code in a link reads back as exactly the street that it was written from, name and all. No code
  that breaks the limits is accepted. That the browser carries the code unchanged, that one that's cut
  short is refused as such, and that the form is the one above, are only tested.
- Of what's in a link, a run of punctuation after `.end` is dropped, and nothing else is. Which marks count
  as punctuation, and that the page drops them before it reads the code, are only tested.
- My streets has room for exactly 40. An edit keeps its place, even in a full list, and a new one goes above
  the rest. Saving removes no street but the one that was edited, and that only once the new one is saved.
  Reading them back from storage is only tested.

The binoculars and the hints, in part (outlook.stet, routes.stet and proofs/routes.stet):

- At any stop of a trip, the binoculars show what really happens next, provided that they know how
  high it lies there. That they do is only tested. They look at one stop alone, so they don't warn
  of a neighbor who had it earlier on that same trip.
- At each angle that it tries, the search for a hint lists every spot that you can hit, with an aim of yours
  that hits it. Only that spot matters to the rest of the trip.
- A throw that comes home opens no new route to a wish. Until one has come home, filling a wish closes no
  route to another. Both are proved for one throw at a time. That the hints and "No route left" are right
  for a whole street is only tested.
- Hint and the H key charge for a hint only after the page's check for a route has said yes. That the check is
  right is only tested, with presses before, during and after the page's own search.

The list doesn't have to work out any throw to find a street's name and faces (town.stet). That they're the
right ones is only tested. How long the list takes to draw was measured by hand, at 60 to 80 ms, with or
without 40 made streets. So was a press of Hint before the search for a route has finished, which holds the
page up for as much as a third of a second.

### Only tested

- **Where a throw stops.** The proofs hold whatever the flight does. Tests compare it with a parabola
  that was worked out by hand, and try each kind of obstacle and each weight. Every throw that anyone
  can make on the 60 streets, and on 30 generated ones, comes to rest by itself. One that hadn't after
  15 seconds would end on the grass below it.
- **All 60 streets can be won,** with at least 25 good landing spots for each throw of the solution
  that's tried. Each has a yard of yours, and nobody on it has two wishes.
- **The binoculars** are compared with every stop of every trip on the 60 streets, and with generated
  games in which wishes are filled and neighbors remember. They may show a throw from a spot where
  nothing really stops.
- **The hints and "No route left"** are compared with a plain search that has its own rules, and tries
  every throw, misses included. That's done in every position that can arise on the 60 streets, where
  the hints get one aim for each chain of yards, and in generated games, where they get every aim.
  Some of those games are on a made street of five giants.
- **The editor's answer** is compared with that plain search on 40 generated streets. A copy of any of
  the 60 keeps the limits and can be won. Its ticket's eight cases are tests.
- **What the handmade streets' advice says** about their own yards is compared with every throw there.
- **The layout** of three streets has no overlapping controls or labels, at every tenth width from 321 to
  1191 pixels, and the editor has none at every twentieth. In four sizes of window, the list opens with
  your street in view, and keeps Close and the total there as it scrolls.
- **Back and Forward** are compared with a fresh load, after each kind of move and each way of leaving. That's
  in Chromium, since the simulated browser doesn't keep the pages that you leave.
- **All that the page shows and does,** including the playback, the keys, touch, which stars it saves,
  and that the picture has each zucchini once. Generated key presses and reloads are compared with a
  plain record of the throws. The tickets' cases on half-played streets, hints and links are tests. The
  sounds are played in tests, but nothing listens to them.

Tests of the rules run as native code, and the page runs as JavaScript. After a change to the
flights, also run `stet test --js site/src/town.tests site/src/outlook.tests`.

### Checked as it runs

Saved stars, saved streets and the remembered game are checked as they're read.

## The code

It's all in site/src.

| Files | What they have |
|-|-|
| neighbors, street, trip, game, attempt, stars | The rules |
| vector, obstacles, flight, aiming | How a zucchini is aimed, and how it flies |
| routes, outlook | The search behind hints, and the binoculars' one throw ahead |
| design, trial, link, shelf, draft | A made street: its limits, whether it can be won, its link, its place in the list, and its edits |
| bookmark | What's remembered of a half-played street, when it's replaced or forgotten, and what its hint costs a win |
| proofs/ | Why the searches may skip most throws, and why a link reads back |
| town, handmade, outskirts | The streets |
| script, cast, words | How a trip is played back and told |
| session, hints, progress, my_streets, half_played | The page's state |
| app, stage, actors, peek, plates, controls, news, verdict, street_list, help, keys, sound | The views and the input |
| editor, yard_fields, arrival, sharing | The views for making a street, opening its link and sending it |
| art/ | The drawings |
| plain_search.tests, plain_session.tests | The slow, plain versions that the hints and the page are compared with |

The page uses Stet's look, icons, dialog, shortcuts, toasts and extra/sortable. It leaves out these parts:

- extra/undo, since a claim can't name the steps in its history, and a plain list is as short.
- extra/zoomable and extra/gestures, since a drag in the street aims, and so can't also pan. On a
  phone, the picture zooms in on a trip by itself.
- extra/data_table, since the name plates have to line up under the yards, and nothing else is a table.
- Tooltips, and toasts for the game's own news, since that has to stay in view while you aim.
- The combobox and menus, since the editor's choices are a few plain words, which a `<select>` shows
  best on a phone.
- `storage.records` for My streets, since it only learns later that a save failed. A key for each street
  keeps tabs apart just as well.
- `storage.slot` for the half-played street, since it keeps the old value when a save fails, and that game
  has to go.
