# Zucchini over the Fence

Everybody on the street has too many zucchini. You lob one over the fence, and whoever finds it hurls it
on, always in the same way, until it reaches someone who wants that size, or comes home. The puzzle is to
find the throws that empty your basket. The game is a web page with 12 handmade streets, 48 that are grown
from seeds, and an editor for making your own. It has no server, so your browser keeps your stars.

## Run it

You need Stet, and Node 22.15 or later. Run this in the project's folder:

    stet run

1. Open http://127.0.0.1:8080/?street=1. The medium zucchini is in your hand, with the angle at 30° right
   and the strength at 44.
2. Press **Throw**. Gus throws it on, and Mabel keeps it.
3. The small one is in your hand now. Move the **Angle** slider to 30° left, and press **Throw**. Walt keeps it.

The card says "Not a zucchini left!", and has all three stars: "Emptied the basket", "Nothing came home" and
"No undo or hints".

You can also aim by dragging in the street. Slide the **binoculars** to see how a yard's owner would throw
from any spot. The **?** button opens How to play, which has the rules and the keys.

Stet's pages are experimental, and this one has only been tried in Chromium. On a phone that's held
sideways, Throw and the street don't fit on the screen together.

## What's proved, and what's only tested

The proofs are about the rules, and stop at the page. They don't cover a crash, as there would be on a
street with no yard of yours. These are proved:

- **A trip follows the brief.** Each throw is by the right person, from the right spot, in their own way. A
  zucchini is kept or returned just when it should be, every trip ends, and the number of zucchini never
  changes. A street is won just when the basket is empty, and is otherwise lost once three have come home.
- **Undo** gives back exactly the game before the last throw. During a trip, whether you can use it never
  depends on how you aimed.
- **Stars** are earned just as their labels say. While a street stays open, starting over doesn't give
  back a hint's star before a win. A win also loses that star if the saved game is of that street and has
  a hint. The rule for saving a win never lowers a street's stars, or changes another's.
- **A saved game** reads back with exactly its throws, hints and Undo. Only a throw, or Undo or Start over in
  that very game, replaces or forgets it, unless a save fails or it can't be read.
- **A made street** is only saved or opened if it keeps the limits, and has been won by throws that you can
  make. When the check says that a wish can't be filled, no order of throws fills it.
- **A link's code** reads back as exactly the street that it was written from.
- **My streets** has room for exactly 40, and saving removes none but the one that was edited. Neither it
  nor a saved game ever writes over your stars.

These are only tested:

- **All that the page shows and does,** including when it uses a rule, when it saves or reads a game, and
  which stars it saves. Random key presses and reloads are compared with a plain record of the throws,
  Back and Forward are compared with a fresh load, and the layout is checked from 321 to 1191 pixels wide.
  Nothing listens to the sounds.
- **Where a throw stops,** and where a made street's things and tall fences stand. Every throw on the 60
  streets, and on 30 random ones, comes to rest by itself.
- **That all 60 streets can be won,** with room for error, and what the handmade ones' advice says of their yards.
- **The hints and "No route left",** and so whether a press of Hint should cost a star. They're compared with
  a plain search in every position of the 60 streets. Only steps of the search are proved.
- **The binoculars,** which are proved right only if they know how high a zucchini lies at that spot.
- **That a made street's check always comes to an answer,** and names a wish when it refuses a street.
- **The form of a link,** which marks count as punctuation, and that one that's cut short is refused as such.

Saved stars, streets and games are checked as they're read.

## The rules

A street is *half played* when at least one throw stands and it isn't won, so a lost one is too. The browser
keeps one such game, and its street is the *remembered* one. You *open* a street by its address, by a
reload, or by coming from another. The remembered street is then picked up, and any other opens *afresh*.

### Rules that must always hold

[SPEC.md](SPEC.md) is the brief. Its rules come first: who handles a zucchini, who keeps or returns it, and
that their number never changes. These add to them:

1. **A win never earns the third star if you've had a hint since you opened that street or last won it.**
   Starting over doesn't clear a hint, however often. Opening the street again does, unless the game that's
   picked up has that hint, so a player who remembers its numbers can then earn the star.
2. **A hint on the remembered street costs that star in whichever tab wins,** so long as that street has
   stayed the remembered one since. Once it's replaced or forgotten, the hint only counts in the tab that
   asked, and in any that had picked up the game with it.
3. **Pressing Hint with no route left never costs a star.**
4. **While the last zucchini is on its trip, nothing about Undo tells you how it will end.**
5. **Stars that you've already earned are all kept.**
6. **Nothing that you do with made streets changes your stars on the 60.**
7. **Remembering or forgetting a game never changes your saved stars or My streets.**
8. **Coming back to the remembered street never loses a throw that stands, or makes one twice.**
9. **Back and Forward give the game that a reload would,** even if the browser kept the page as you left it.
10. **Every street that you're given to play can be won,** whether you made it or opened a link.
11. **A link gives your friend exactly the street that you're on.**

### The street

- **"The same one twice" lasts for the whole street.** Someone who threw a zucchini on will send it
  home if it reaches them on a later throw too. Undo and starting over make them forget.
- **"Before the rest come flying back" is a limit of three.** The third throw that comes home loses
  the street. One that lands in your own yard counts, whoever threw it.
- A zucchini is returned by balloon, since a neighbor's own throw never varies.
- A neighbor has at most one wish, and lets go of a zucchini at hand height above where it stopped.
- A zucchini that's wedged between a treetop and the end wall drops through the leaves, which can only
  happen on a made street. One that hadn't stopped after 15 seconds would end on the grass below it.
- **The binoculars look at one stop.** They show a neighbor throwing it on who would send it home after
  having it earlier on that trip. They may also show a throw from a spot where nothing really stops.

### Hints, Undo and starting over

- **A hint** gilds the spots from which the one in your hand is kept and the street can still be won. The
  golden grass only shows in the tab that asked.
- **Hint and the H key do nothing, and cost nothing, while Hint is grayed out,** as it is while "No route
  left" shows. A press in the moment before that card appears just brings the card, which can hold the
  page up for a third of a second.
- **There's no Undo while the basket's last zucchini is on its trip.** The button is grayed out, and the U
  key does nothing. Undo works again once it has come home, and during any other trip, but not after a win.
- **An undone throw doesn't count as having come home,** so Undo costs one star and not two.
- **Start over, Try again, Play again and the R key all start over,** at once and without asking. That takes
  the golden grass away, forgives an Undo and keeps your aim. After a win, it gives the street's opening aim.
- **A win counts, and is saved, from the moment that it's thrown,** even if you start over during its trip.
- How to play names the three stars, and warns that Start over doesn't give back a hint's.

### Picking up where you left off

- **The remembered street is the one on which you last threw,** in any tab, be it one of the 60 or a made
  one. Only a throw on another street replaces it, even a throw that wins there. It's forgotten once you win
  it, start it over or undo every throw. With two tabs on one street, the last to throw has its game kept,
  even if the other's is longer.
- **It's picked up as you left it:** the basket, the wishes, the throws that came home and who has seen which
  zucchini. Undo can take back every throw. A hint or an Undo still counts, even one that came after the
  last throw, though the golden grass is gone until you press Hint again. A trip that you left has ended,
  and a lost street shows its card. The sliders show the last throw that stands, and your hand has what it
  had just after that throw.
- **The line under the street** says "Picked up where you left off.", and then tells the last trip. That
  lasts until you throw, undo, ask for a hint or start over.
- **The bare address, `/`, opens the remembered street,** or else the first that's unfinished, or else
  street 1. So does an address that names no street. `/index.html` isn't an address of the game.
- **No tab changes the game on another's screen,** and nor does switching between tabs or apps. Undo and
  starting over only change what's remembered in a tab that has that very game, with the same throws.
- **If the remembered game can't be read,** its street opens afresh, with no message. If it names no street
  that can be played, the bare address passes over it.
- **If the browser won't save, the game still plays,** and nothing is remembered. An older game isn't kept
  in its place, since that would lack a throw.
- **A browser that crashes or is killed outright** may lose its last minute of throws and stars. Closing or
  reloading a tab loses neither.

### Your stars, and the list of streets

- **The list shows all 60 streets,** each with its number, name, faces and best stars. Numbers 13 to 60 have
  a heading of their own, and a link to the first of them that's unfinished, or else to 60. The list opens
  without a wait, with the street that you're on marked and in view. Close and the total of stars stay in
  view as it scrolls. Picking the street that you're on only closes the list.
- **Damaged stars aren't rescued.** One bad entry, as after an edit by hand, makes the page start from
  none on every street, without saying so. The next win replaces them, and the old text is kept under
  the key `progress.unread`. Made streets' stars are under `layout_progress`, and fare the same, apart.
- **A browser has no lock on its storage.** If two tabs each save a win within a few milliseconds, one can be
  lost. If each saves a 40th street, both may succeed.

### Making a street

- **Make a street,** in the list's header, opens the editor on a copy of the street that you're on, name
  and all. While a link is checked or refused, it copies the last street that was open since the page
  loaded, or else street 1. A made one then comes without its name.
- **The editor's picture follows each change,** and the game's keys do nothing there. Cancel or Escape goes
  back to the list, and leaves the game and My streets as they were. Your work goes without a question,
  as it does on a reload.
- **A street has these limits:**
  - Its name has 1 to 30 characters, not counting spaces at its ends, which are dropped. An emoji, or a
    letter with its accents, is one character.
  - It has three to six yards, in any order. Exactly one is yours, and no neighbor appears twice.
  - Each neighbor wishes for one size or none, and somebody has a wish. The basket has one zucchini for
    each wish, from left to right.
  - A neighbor's yard may have one thing: a shed that tips left or right, a trampoline or a tree. Its
    middle is 80 from the yard's left end, halfway along, or 80 from its right end.
  - Any fence between two yards may be tall. A yard that's moved takes along the fence on its right.
- **After each change,** the editor says "This street can be won", or names every wish that no order of
  throws can fill. It never shows the route. While it works that out it says so, and you can go on editing.
- **Save and play** is on only when the street as it now stands keeps the limits, can be won and has room
  in My streets. Otherwise the reason is in view. If the browser won't save it, the editor says so, and
  stays open. Saving the very street that you're on starts it over. After any change, even to the name
  alone, it's another street.

### My streets

- **The list shows them first,** newest at the top, with name, faces and stars. Edit replaces one in its
  place, and Delete asks first. A street that's deleted while you play it stays open.
- **None is listed twice.** Saving one with the same name and layout as another leaves that one where it
  is. An edit that makes two the same leaves one, in the edited one's place.
- **There's room for 40.** A 41st is refused, with the reason, and none is dropped.
- **Saving in one tab never loses a street that another saved.** If the one that you're editing has been
  changed or deleted in another tab meanwhile, yours is saved as a new one.
- **A saved street that can't be read,** as after an edit by hand, isn't listed, and harms no other.

### Playing a made street, and its link

- **Every rule holds as on the 60,** but the winning card has no "Next street".
- **Stars belong to the layout,** which is everything but the name. Renaming keeps them, a new layout has
  none, and one that's changed back, or deleted and made again, has its old ones. They're saved even if
  you haven't kept the street. They don't count in the list's total, even on a copy of one of the 60.
- **Its address is its link.** Copy link copies that, and says so. If the browser won't copy, the page shows
  the address in a dialog, which closes when you leave the street.
- **A link's street joins My streets only on Keep this street.** It can be the remembered street without that.
- **It's checked as it opens,** even from My streets, unless the editor has just checked it. That takes under
  a second, and mostly no time.
- **A link that's cut short, breaks the limits or can't be won is refused.** The page says which, offers
  the list, and changes nothing that's saved. Words that aren't in the form below break the limits.
- **Punctuation that sticks to a link's end is ignored.** That's any run of spaces and of
  `. , ; : ! ? ) ] > " '` after the closing `.end`. It's the same street in every way, and Copy link gives its
  address without them. A link with anything else stuck there is refused. In an address, `+` is a space.

Old links have to go on working, so this form never changes. A new one would begin with another number.

    /?made=1.NAME.YARD.YARD.YARD.end
    /?made=1.5465737420526f77.walt-small.you.gus-tree-left-tall.mabel-medium.end

`NAME` is the name's UTF-8 bytes in hex, which here is "Test Row". There's a `YARD` for each yard, from
left to right, which is these words in this order, joined by `-`:

| Word | It's one of | It's left out if |
|-|-|-|
| The owner | `you` `mabel` `gus` `priya` `otto` `june` `hank` `lucia` `walt` `noor` | |
| The wish | `small` `medium` `giant` | there's no wish |
| The thing | `shed_left` `shed_right` `trampoline` `tree` | there's no thing |
| Where the thing is | `left` `middle` `right` | there's no thing |
| The fence on its right | `tall` | it's low, or this is the last yard |

## Working on the code

    stet run --watch    # serves the page, and rebuilds it as you edit
    stet test           # needs Chromium
    stet prove
    stet release        # writes the site to site/dist, to be served at the top of a site

Tests of the rules run as native code, and the page runs as JavaScript. After a change to the
flights, also run `stet test --js site/src/town.tests site/src/outlook.tests`.

The code is all in site/src. Most files have their tests beside them, under the same name.

| Files | What they have |
|-|-|
| neighbors, street, trip, game, attempt, stars | The rules |
| hint_cost | What a hint costs, in one tab or several |
| bookmark | What's remembered of a half-played street, and when it's replaced or forgotten |
| vector, obstacles, flight, aiming | How a zucchini is aimed, and how it flies |
| routes, outlook | The search behind hints, and the binoculars' one throw ahead |
| design, trial, link, shelf, draft | A made street: its limits, whether it can be won, its link, its place in the list, and its edits |
| proofs/ | Why the searches may skip most throws, and why a link reads back |
| town, handmade, outskirts, venue | The 60 streets, and the type that says which street you're on |
| script, cast, words | How a trip is played back, and the sentences that the page builds |
| arrival | How an address opens a street |
| session, hints, progress, my_streets, half_played | The page's state |
| app, stage, actors, peek, plates, controls, news, verdict, street_list, help, dialog_header, keys, sound | The views and the input |
| editor, yard_fields, link_notice, sharing | The views for making a street, opening its link and sending it |
| art/ | The drawings |
| going_back.tests, undo.tests, layout.tests | The page tests of Back and Forward, of Undo, and of each width |
| playing.tests, editing.tests, samples.tests | The tests' helpers and sample streets |
| plain_search.tests, plain_session.tests | The slow, plain versions that the hints and the page are compared with |

The page uses Stet's look, icons, dialog, shortcuts, toasts and extra/sortable. It leaves out these parts:

- extra/undo, since a claim can't name the steps in its history, and a plain list is as short.
- extra/zoomable and extra/gestures, since a drag in the street aims, and so can't also pan. On a
  phone, the picture zooms in on a trip by itself.
- extra/data_table, since the name plates have to line up under the yards, and nothing else is a table.
- Tooltips, and toasts for the game's own news, since that has to stay in view while you aim.
- The combobox and menus, since the editor's choices are a few plain words, which a `<select>` shows
  best on a phone.
- `storage.records` for My streets, since it only learns later that a save failed. A key for each street
  keeps tabs apart just as well.
- `storage.slot` for the half-played street, since it keeps the old value when a save fails, and that game
  has to go.
