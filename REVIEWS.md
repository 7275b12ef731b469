# Reviews

## 2027-01-08, at 4c955b4

**No bug was found.**

### What was tried

All of it was on the released site, in Chromium, with no real phone or screen reader.

- **Six random games,** two of each grade and 220 actions each, beside a model that was written for this review. They used a mouse, keys and touch, two tabs, reloads, pencil, pins, walks, hints and the ink and chalk switches. The tremblers, both kinds of chalk, distances, hints, tallies, scores and every position of the replays agreed with it.
- **Doing things twice:** double clicks and taps on a bar, the drawer, the pencil, Step back, a walk, Remove, Another box and Start over. The keys were tried in the help and the picker, and after a button had gone.
- **Saved work:** a restart, a killed browser, a frozen tab, the Back button, and a tab that loads during another's walk. Also storage that's full or refused, a shelf that's cut short, empty or has a box twice, and odd links.
- **Size:** with 40 long games on the shelf, one of them of 50,000 pushes, the page loaded in about a second and answered in under one. The slowest of 150 new master boxes took half a second, and none of them pushed a half-solved box off the shelf.

### For the owner to decide

README.md names each of these gaps, so none is counted as a bug. The worst is first.

1. **Should a link that's only been looked at cost a half-solved game?** With Apprentice Nos. 1 to 40 all begun, open `?box=master-7`, press Another box, and close the workshop. No. 40 is gone for good, and the untouched Master No. 7 has its place. The workshop's warning comes too late, and names Master No. 7. An earlier ticket lets a linked box take its place with no warning, but here the player has neither played it nor chosen anything.
2. **Is it all right that one player can lose a move with two tabs?** A walk saves by itself four times a second, so "the same instant" needs only one hand, and the boxes may differ. Start a walk of 33 steps in Master No. 16, and push bar 6 down and up 20 times in Apprentice No. 1 in another window. In one try of six, the walk stopped after 10 steps and the other box counted 18, with no notice.
3. **Should damage to a field's name be reported?** Push 6 down and 1 up in Apprentice No. 1, and change `"deeds"` to `"deedz"` in the saved shelf. The box loads with "0 steps · 0 knocks" and no notice. The old text is copied to "shelf.replaced" at the next save, but the player isn't told.
4. **Should the drawer say that a bar has let go, if it has only trembled at its middle stop?** In Master No. 40, pull, push E right, pull, and follow the hints to "Try the drawer." The drawer is free, but it has E untried and F untried. That's never false, but for such bars the chalk doesn't save the pull that the ticket meant it to. Saying more would give away which end a bar lets go at.

After a killed browser, the page also shows an older save for up to about half a second. A pull in that time was lost, but nothing from before the crash was.

### What's called proved

Two slips were made in a scratch copy, and `stet prove` still passed. README.md now says that each of these is only tested.

- A walk didn't read the shelf again between its steps. The claim is met by any earlier read, however old.
- `Outcome.knock` left out every knock in a middle column. The claims on chalk find the knocks by the same helper as the code does.
