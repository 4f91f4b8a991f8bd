# Reviews

## 2027-01-09, of ee1e7a3

I drove the built site in real Chromium with its usual back/forward cache, and found two bugs. Each case
begins with nothing saved, and a throw is an angle and a strength.

### Bugs

**1. Back can bring up an older game of the remembered street, and the next throw loses those that stood.**
It takes one tab, in which the site has been loaded twice, as by typing its address again. I saw it under
`stet run`, and with the built site on a plain file server.

- **Input:** Open `/`, which leads to street 1. Enter `/` in the address bar again, and throw the medium
  one at 30, 44. Mabel keeps it. Press Back, which leads to `/?street=1`.
- **Right answer:** Mabel has hers, the basket has only the small one, and the line begins "Picked up where
  you left off." The ticket and README.md both name Back as a way to carry on, and it must hold that
  "coming back to the remembered street never loses a throw that stands".
- **What it did:** The basket is full, and the line has the street's advice. Throw at 0, 30 and reload, and
  that's the only throw. Mabel's is gone for good.

It also saves stars that weren't earned. Open `/?street=1`, throw the medium one at 30, 44, and enter `/`.
Then either press Hint, or throw the small one at 0, 30, which comes home. Press Back, and throw the small
one at -30, 44. Each should earn two stars, and the hint's case breaks the first rule that must always
hold. Each earned and saved three.

Back likewise showed a game that had since been started over, or replaced by a throw on another street,
where the street should open afresh. And after leaving during a trip for a page outside the game, Back
showed "There it goes…", where it should show how the trip ended.

**2. A hint on the remembered street costs nothing if another open tab finishes that game.**

- **Input:** In tab A, open `/?street=1`, and throw the medium one at 30, 44. Open `/` in tab B, which picks
  up that game, and press Hint. In A, without reloading, throw the small one at -30, 44.
- **Right answer:** Two stars. README.md says "A hint counts against the remembered game, whichever tab
  asked for it, if that street was the remembered one at the time."
- **What it did:** The card gives "No undo or hints", and three stars are saved, though the remembered game
  was marked as hinted until that throw.

### For the owner to decide

README.md allows each of these, and I saw each happen.

- **Save and play can discard a half-played game without asking.** Throw on a made street, and press Streets,
  Make a street, and Save and play, with nothing changed. The throws are gone, and Undo can't bring them
  back. The ticket only forgets a game on a win, Start over or undoing every throw.
- **Renaming a half-played street leaves its game behind.** The renamed one opens afresh, and the bare
  address then opens the old name, which is no longer in My streets.
- **A tab that's behind replaces a longer game of the same street** with its first throw, and doesn't warn.
- **A hint can be had for free.** Press Hint, throw, Start over and reload. Or press Hint in one tab before
  any throw, throw in a second, and reload the first. Both went on to earn three stars.
- **One bad entry in the saved stars hides them all,** with no message. With `{"best":{"2":3,"3":4}}`, the next
  win left street 2 with none. The old text is only under `progress.unread`.
- **Full storage drops the whole remembered game,** with no message, at the first throw that doesn't fit.

### Tried, with nothing wrong

- Two random throws on each of the 60 streets, and then the bare address. The plates, basket, hand, sliders
  and story came back the same.
- A reload on a lost street and during the winning trip, Back with the cache off, and blocked storage.
- Stars and My streets after Back from the cache. Both were up to date, and nothing was lost.
- R with Ctrl, Alt, Shift or Meta, and R behind the dialog that shows a link. None starts over.
- Keeping and picking up streets named with 30 family emoji, 500 accents, quotes or control characters.
- 1.3 million throws by neighbors, from every spot of 600 generated streets, as native code. Each stayed on
  the street, and came to rest by itself on a spot that the binoculars know.

I didn't try another browser, or a real phone.

## 2027-01-09, second review, of 774db9c

I looked where the first didn't: the editor, links, phones, and real mouse, touch and key input, all on the
built site in Chromium. I found one small bug. The code hasn't changed, so bugs 1 and 2 are still open.

### Bugs

**3. After Back, "This street's link" shows the link of the street that you left.** It takes a browser that
won't copy, so I denied Chromium's clipboard permission.

- **Input:** Open `/?made=1.416c706861.walt-small.you.gus.mabel-medium.end`, which is Alpha. Press Streets
  and Make a street, name it Beta, have Walt wish for a giant, and press Save and play. Press Copy link,
  which shows the address in a dialog. With that open, press the browser's Back.
- **Right answer:** The dialog closes, or shows Alpha's address. It must hold that "a link gives your friend
  exactly your street".
- **What it did:** The page is on Alpha, and the dialog stays open as "This street's link", with Beta's
  address. In another browser that opened Beta. Closing it and pressing Copy link again gives Alpha's.

### For the owner to decide

I saw each of these happen.

- **Hint can cost a star and show nothing.** On street 3, throw the giant at 25, 50, which leaves "No route
  left". Hint isn't grayed out, and pressing it changes nothing on the screen. Press Try again, and throw
  the small one at 30, 44 and the giant at 30, 59. That saves two stars, and three without the press.
  README.md allows it, but that's just when a stuck player would press Hint.
- **The editor's work is lost without a question,** by one Escape or by a reload. The last ticket notes that
  switching apps on a phone can cause a reload.
- **A whole link is refused if punctuation sticks to its end,** as it can in a message. With `)`, `,`, `!` or
  `%20` after `.end`, the page says that it's cut short and to "ask for the whole of it", which won't help.
  With a period, it says that it breaks the limits.
- **On a phone that's held sideways, Throw and the street don't fit together.** At 667 by 375, scrolling to
  Throw leaves only the street's bottom 35 pixels in view, so most of the trip plays out of sight.
- **`/index.html` says "There's nothing at this address."** on a plain file server.

### Tried, with nothing wrong

- 155 streets made by 18 random steps each in the editor, in a laptop's window and a phone's. The 117 that it
  passed had the right link, and were won from it by following the hints. Of the other 38, 37 were
  refused as links too. In the last, my script tapped just as it scrolled, and so missed a button.
- The editor's answer on 400 more generated streets, against the plain search. Where they can be won, I also
  compared the hints and "No route left", through one game, and in every position if there were up to three
  wishes. 47 tests of the rules and links pass as JavaScript too.
- Escape while moving a yard or in an open menu, and Back in the editor or in Delete's question.
- Double clicks and taps on Remove, Cancel and Save and play, Enter held on Throw and Undo, the keys with a
  slider focused, and a throw in the middle of a drag.
- Names with a byte order mark, half a surrogate pair, a direction override or 30 flags. A copied link pastes
  back the same, and one with `&fbclid=x` after it opens.
- A win with full storage, which says that it couldn't be saved.
- A processor that's six times slower, on four streets. Hints took up to 1.5 seconds, and refusing a link 2.4.

I didn't try another browser, a real phone or a screen reader, and didn't listen to the sounds.
