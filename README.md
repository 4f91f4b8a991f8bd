# Zucchini over the Fence

Everybody on the street has too many zucchini. Lob one over the fence, and whoever finds it hurls it
on, until it reaches someone who wants that size, or comes home. It's a puzzle game in HTML and SVG,
with 12 handmade streets and 48 that are grown from seeds.

Pick a zucchini, drag in the street or use the sliders to aim, and press **Throw**. Slide the
**binoculars** to see how a yard's owner would throw from any spot. A street earns a star for an
empty basket, one if nothing came home, and one for doing without Undo and hints. The **?** button
has the rules and the keys. The browser keeps your stars, but not a street that's half played.

    stet run --watch    # serves it at http://127.0.0.1:8080
    stet test           # needs Node 22.15 or later, and Chromium
    stet prove
    stet release        # writes the site to site/dist, to be served at the top of a site

It's written in Stet, whose pages are experimental. It has only been tried in Chromium.

## Where the brief was open

- **"The same one twice" lasts for the whole street.** Someone who threw a zucchini on will send it
  home if it reaches them on a later throw too. Undo and Start over make them forget.
- **"Before the rest come flying back" is a limit of three.** The third throw that comes home loses
  the street. One that lands in your own yard counts, whoever threw it.
- **A zucchini is returned by balloon,** since a neighbor's own throw never varies.
- A neighbor has at most one wish, and lets go of a zucchini at hand height above where it stopped.

## The rules, and how they're checked

These are proved, for every street and every throw (trip.stet, game.stet and street.stet):

- Each throw after yours is by the owner of the yard where the zucchini stopped, from that spot,
  with that neighbor's own angle and strength.
- A neighbor keeps a zucchini only if it's the size that they wished for, and never keeps two.
  Nobody throws on one that would fill their wish.
- Nobody throws on a zucchini that they've thrown before. They return it, and nobody returns one
  that they haven't had.
- The number of zucchini never changes, and nor does any one's size. Each is either in your basket
  or with one neighbor, and a throw moves no other.
- Every chain of throws ends.
- A street is won just when the basket is empty, and is otherwise lost once three throws have come
  home. After that, no throw is accepted.

These are only tested:

- **Where a throw stops.** The proofs hold whatever the flight does. Tests compare it with a parabola
  that was worked out by hand, and try each kind of obstacle and each weight. On every street, a
  sample of throws all come to rest by themselves. One that hadn't after 15 seconds would end on the
  grass below it.
- **All 60 streets can be won,** with at least 25 good landing spots for each throw of the solution
  that's tried.
- **The binoculars, the hints and "No route left".** The last two try every throw that you can make.
- **All that the page shows and does,** including the stars, Undo, saving, the keys, touch, and that
  the picture has each zucchini once. The sounds are played in tests, but nothing listens to them.

## The code

It's all in site/src.

| Files | What they have |
|-|-|
| neighbors, street, trip, game, stars | The rules |
| vector, obstacles, flight, aiming | How a zucchini is aimed, and how it flies |
| routes, outlook | The search behind hints, and the binoculars' one throw ahead |
| town, handmade, outskirts | The streets |
| script, cast, words | How a trip is played back and told |
| session, hints, progress | The page's state |
| app, stage, actors, peek, plates, controls, news, verdict, street_list, help, keys, sound | The views and the input |
| art/ | The drawings |

The page uses Stet's look, icons, dialog, shortcuts and undo. It leaves out these parts:

- extra/zoomable and extra/gestures, since a drag in the street aims, and so can't also pan. On a
  phone, the picture zooms in on a trip by itself.
- extra/data_table, since the name plates have to line up under the yards, and nothing else is a table.
- Toasts and tooltips, since what they'd say has to stay in view while you aim.
