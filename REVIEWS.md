# Reviews

## 2027-01-08, at 4c955b4

**No bug was found.**

### What was tried

All of it was on the released site, in Chromium, with no real phone or screen reader.

- **Six random games,** two of each grade and 220 actions each, beside a model that was written for this review. They used a mouse, keys and touch, two tabs, reloads, pencil, pins, walks, hints and the ink and chalk switches. The tremblers, both kinds of chalk, distances, hints, tallies, scores and every position of the replays agreed with it.
- **Doing things twice:** double clicks and taps on a bar, the drawer, the pencil, Step back, a walk, Remove, Another box and Start over. The keys were tried in the help and the picker, and after a button had gone.
- **Saved work:** a restart, a killed browser, a frozen tab, the Back button, and a tab that loads during another's walk. Also storage that's full or refused, a shelf that's cut short, empty or has a box twice, and odd links.
- **Size:** with 40 long games on the shelf, one of them of 50,000 pushes, the page loaded in about a second and answered in under one. The slowest of 150 new master boxes took half a second, and none of them pushed a half-solved box off the shelf.

### For the owner to decide

README.md names each of these gaps, so none is counted as a bug. The worst is first.

1. **Should a link that's only been looked at cost a half-solved game?** With Apprentice Nos. 1 to 40 all begun, open `?box=master-7`, press Another box, and close the workshop. No. 40 is gone for good, and the untouched Master No. 7 has its place. The workshop's warning comes too late, and names Master No. 7. An earlier ticket lets a linked box take its place with no warning, but here the player has neither played it nor chosen anything.
2. **Is it all right that one player can lose a move with two tabs?** A walk saves by itself four times a second, so "the same instant" needs only one hand, and the boxes may differ. Start a walk of 33 steps in Master No. 16, and push bar 6 down and up 20 times in Apprentice No. 1 in another window. In one try of six, the walk stopped after 10 steps and the other box counted 18, with no notice.
3. **Should damage to a field's name be reported?** Push 6 down and 1 up in Apprentice No. 1, and change `"deeds"` to `"deedz"` in the saved shelf. The box loads with "0 steps · 0 knocks" and no notice. The old text is copied to "shelf.replaced" at the next save, but the player isn't told.
4. **Should the drawer say that a bar has let go, if it has only trembled at its middle stop?** In Master No. 40, pull, push E right, pull, and follow the hints to "Try the drawer." The drawer is free, but it has E untried and F untried. That's never false, but for such bars the chalk doesn't save the pull that the ticket meant it to. Saying more would give away which end a bar lets go at.

After a killed browser, the page also shows an older save for up to about half a second. A pull in that time was lost, but nothing from before the crash was.

### What's called proved

Two slips were made in a scratch copy, and `stet prove` still passed. README.md now says that each of these is only tested.

- A walk didn't read the shelf again between its steps. The claim is met by any earlier read, however old.
- `Outcome.knock` left out every knock in a middle column. The claims on chalk find the knocks by the same helper as the code does.

## 2027-01-08, a second review, at 6f8c446

**One bug was found.**

### Bug: on a phone, a double tap in a dialog pulls the drawer behind it

The first tap closes the dialog, and the second is taken as a pull if the button lay over the drawer. Each case starts afresh on Apprentice No. 1, with touch, and with the taps about 160 ms apart.

| Screen | Input | Right answer | What the page did |
|-|-|-|-|
| 390 by 664 | Push 6 down, 1 up, 2 up, E right, 1 up, C right, 3 down, 3 down, F left and F left. Press Another box, and double tap the middle of the shelf's row "Apprentice box No. 1". | The box comes down shut, with "10 steps · 0 knocks", as it does for one tap. | "The drawer slides open." The attempt is over for good, and is still so after a reload. Nothing more can be pushed or pencilled in it. |
| 390 by 664 | The same, after only 6 down and 1 up. | "2 steps · 0 knocks" | "2 steps · 1 knock" |
| 390 by 844 | Push 6 down. Press Another box and "Start this box over", and double tap the middle of "Start over". | "0 steps · 0 knocks", and no chalk on the drawer, as for one tap. | "The drawer is held fast. Bar F trembles." The new attempt begins with "0 steps · 1 knock". |

The player never pulled. The workshop promises boxes "just as you left them", and a pull can't be stepped back. With six boxes on the shelf, some row did this at 390 by 664, 390 by 844 and 844 by 390. Which row it is depends on the screen and the shelf. No button lay over the drawer in the three desktop sizes that were tried, and a double click over a bar's end didn't push the bar.

### What else was tried

All of it was on the released site, in Chromium and in real time, with no real phone or screen reader. None of it showed a bug.

- **Screens:** 28 sizes from 280 by 653 to 3840 by 2000, shut and open, and forced colors.
- **Keys:** Caps Lock, AZERTY, the number pad, Ctrl and Alt, held keys, and keys in the workshop, in Start over's question and once the drawer is open.
- **Fingers:** two bars dragged at once, a long press, nudges of 10 to 30 px, and wide taps between the bars and the drawer.
- **Replays:** in about 9,600 frames of two boxes, every tooth was drawn inside its notch, also while seeking, changing replay, and with the processor slowed six times. The slider stayed right on changing between opened boxes, and Start over worked during a replay.
- **1,350 random taps, drags and keys** on three screens, with keys, cancelled touches and turns of the screen in the middle of a drag. Nothing panicked, and each of 15 reloads gave back the same game.

### For the owner to decide

These are beside the four above, and none is counted as a bug.

1. **Should a small tablet or window show the whole box?** At 853 by 533, the bars' lower ends, the drawer and the report are below the screen. Pull by the key P in Apprentice No. 1, and only a sliver of the trembling bar F shows. It's as bad at 800 by 600 and 880 by 500. The earlier ticket asked this only of phones.
2. **Should a swipe that begins on the drawer pull it?** At 390 by 664, swipe up from the drawer's front to reach the sheet. The page doesn't scroll, and the swipe costs a knock, or ends the attempt if the drawer is free. Pulling at first touch is deliberate, but this finger goes the other way.
3. **Should the same hint count twice?** Press Hint, reload, and press Hint again. The words are the same, and the final figure is 2 hints. Without the reload, a second press isn't counted.
