# The Cabinetmaker's Last Box

This is a wooden puzzle box in a web page, for people who love mechanical puzzles. Twelve bars cross under its lid, locked together by hidden teeth and notches. You push them, see which one trembles, sketch what you suspect, and free the drawer. Then the wood turns clear and replays your attempt, or the maker's own way in.

## Open a first box

With Node 22.15 or later, run `stet run --watch`, and go to http://127.0.0.1:8080. A first visit starts with Apprentice box No. 1.

Bars A to F slide left and right, and bars 1 to 6 up and down. Each has three stops. To push one, tap the end that you'd press on a real box, or type its name and then an arrow. To pull the drawer, tap it or type P. Follow the trembling until you find a bar that moves.

| Press | The page then says |
|-|-|
| P | The drawer is held fast. Bar F trembles. |
| F ← | Bar F won't go left. Bar 3 trembles. |
| 3 ↓ | Bar 3 won't go down. Bar E trembles. |
| E → | Bar E won't go right. Bar 6 trembles. |
| 6 ↓ | Bar 6 slides down. |
| 1 ↑, 2 ↑, E → | Bar E slides right. |
| 1 ↑, C →, 3 ↓ ↓ | Bar 3 slides down. |
| F ← ← | Bar F slides left. |
| P | The drawer slides open. |

Inside is a carved wren, and a note. Your figures are 10 steps against the maker's 10, with 4 knocks and 0 hints.

## What is proved, and what is only tested

It's proved that every box can be opened, that bars move by whole steps and never pass through one another, that every move can be reversed, and that the bar that's chosen to tremble is a true blocker.

Below, each subject lists what is **proved**, for every box and every run of pushes, and names the files in site/src. **Every other rule is only tested.** The proofs have these limits.

- They cover the rules' answers, and not the screen. It's only tested that the page passes on each tap and key, gives the rules the right box, history and switches, and draws, saves and replays what they answer. bench.tests plays nine games beside a plain model, two of them with pins and walks.
- Those in app.stet and bench.stet rely on Stet's experimental model of a page.
- None says that making a box, or a search, finishes without an error.
- They share some definitions with the code, so a mistake in one could get past both. These include when a tooth has room, when a square is a notch or wood, when a latch is released (lock.stet), which square a tooth is in (bars.stet), and which knocks the chalk goes by (`Outcome.knock`).

Three things are checked as the page runs, wherever they aren't proved: that a search starts with every tooth in a notch, that every listed place has a sure way to it, and that a replay's position is within its history.

Stet's pages are experimental. This one has only been tried in Chromium, with no real phone or screen reader.

## The exact rules

### Bars and the drawer

Some bars may never move. Just the blocker is seen to tremble, or is lit if motion is reduced (test/seen.mjs, on the first box). Opening the drawer ends the attempt.

**Proved** in lock, puzzle, maker, attempt, words and bench:
- Each box is built backward from its open state, and starts locked. The maker's way opens it, and no way is shorter.
- A move takes one bar one whole step, and moves no other. Every tooth is always in a notch, and nothing but a tooth or its last stop ever stops a bar while the box is shut.
- Every move can be reversed, so no run of them can jam the box.
- A pull opens the drawer exactly when every latch is released.
- A bar is chosen to tremble exactly when something blocks a push or a pull, and it's one of the true blockers.
- When a bar stops a push, the advice suggests moving it if it can ever move, and otherwise says that it never does.
- Once the page has taken a tap, a drag or a key as a push or a pull, it's tried on the box, whatever is chalked.

### Mouse and touch

- A tap on a bar's end pushes it one step, and a drag moves it until a tooth stops it (test/gestures.mjs).
- A mouse pulls the drawer as it's pressed. A finger or a pen pulls once, when it has gone 22 px down, or else as it lifts, unless it's 22 px or more to one side by then.
- A swipe up from the drawer scrolls, as from the lid. A finger that has gone more than 12 px up never pulls, wherever it goes next. One that comes down on a moving page neither pulls nor pushes (test/swipes.mjs).
- After a tap or click opens or closes a dialog, a press is ignored if it begins less than 0.4 seconds after that tap ended, and less than 50 px from it. So a double tap does just what one does. Any other press acts as usual, and keys never wait (test/double_tap.mjs).

### Step back, hints and the replay

Step back reverses a step, and counts as one. Hint gives the next move of a shortest way in. Asking again at once doesn't count as another hint, but asking after a reload does.

The wood is solid until it's seen to clear. The replay waits while its tab is hidden, and only steps on from a scene that has been drawn. Each step ends before the next, and the slider jumps without gliding (test/seen.mjs, on the first box).

**Proved** in attempt, solver and scene:
- Step back's move always slides, and undoes the latest step that hasn't been undone. It only runs out at the start.
- The search behind a hint finds a way that frees the drawer, and no way is shorter.
- The history has every push and pull, in order, with its true outcome. A refusal that's repeated at once is entered once.
- A replay goes by whole steps, from the start to where the bars are. Each blocked push or pull in it has a true blocker to tremble.

### The tracing sheet

Choose a crossing, and tap a square in its close-up to pencil a notch, and again for wood. All that your pushes have shown for certain is inked in, unless you turn ink off. The sheet slides with the bars, and can be laid on the lid. Guesses are scored once the drawer is open, and with no scored guess there's no figure. One that ink has corrected still counts as wrong.

**Proved** in attempt, sketch and layout:
- Each square that's worked out to be a notch or wood, for the ink, really is one.
- A touch of the pencil changes its own square, and no other.
- The score counts every guess at a crossing that has a tooth, and no other. The wrong ones among them that ink hasn't covered are crossed out, and nothing else is.
- In the drawings' measures, a tooth lies over the square that the rules say it's in.

### Chalk

Chalk shows while the box is shut, unless you turn off "Chalk the bars", and reaches a screen reader too. It never prevents or changes a push or a pull, and a tap on the drawer's chalk is an ordinary pull.

A bar's end has a forecast of its push. A push aims at six squares, one at each of its bar's crossings. You've been to a square if its two bars have stood at those stops together in this attempt. With ink off, forecasts go by the pencil alone.

1. It's *stopped* if a knock has shown one of the six to be wood.
2. It's *sure* if you've been to all six.
3. It's *doubtful* if one that you haven't been to is pencilled as wood.
4. It's *hopeful* if one of those is pencilled as a notch.
5. Otherwise it's *untried*, which is a question mark.

The drawer has letters, whose marks go by this attempt's pulls, and by the rule that a bar lets go at just one end of its travel. A letter is *stopped* at the middle stop or where its bar has trembled at a pull, and *sure* at the end opposite one where it has. A bar that has only trembled at its middle stop is *untried* at both ends, even if it has let go. Nothing is read into which of several bars trembled, or how many latches a grade has. With ink off every letter is untried.

**Proved** in knowledge and ways:
- A bar's end has the first of the five forecasts that fits, and only a push past the last stop has none. A sure push always slides, and a stopped one always knocks.
- The drawer's letters are just the bars that have trembled at a pull, in alphabetical order.
- With ink on, a stopped letter's bar is holding the drawer, and a sure one's isn't. A letter is untried only if its bar is at an end, and has trembled at pulls only from its middle stop.
- Chalk, distances and walks go by what you've felt and pencilled, and never by the rest of the lock.

### Pins and walks

The places are Start and then Pin I to Pin V. Each says how many sure pushes away it is, whatever the switches say. Pins are saved with their box, Start over removes them, and they don't show once the drawer is open. A saved pin is left out, with no notice, if sure pushes can't reach it or it has no name of its own from I to V.

Choosing a place walks the bars there. The first step comes at once, and then four a second, each an ordinary push. A push, a pull, Step back, a hint, another walk, Start over, a change of box, a reload, leaving its tab or window, or another tab's move in this box ends the walk. Nothing else does, so you can pencil, pin, or choose the place that it's passing. If you remove the pin that it's heading for, it still goes there, but the report doesn't name the pin.

**Proved** in pins, ways and solver:
- A new pin keeps where all twelve bars stand, under the lowest free name. It's refused in just four cases: at the start, at a pin, with five in use, and once the drawer is open.
- Adding or removing a pin changes no other. Of the saved pins that can be read, loading drops just those that sure pushes can't reach.
- The way to a place is made of sure pushes, no such way is shorter, and one is found if there is any. A walk's next push begins that way, and always slides.
- No push or pull puts a place out of reach of sure pushes.

### Boxes, links and the shelf

Another box opens the workshop, which makes a new box about 10, 20 or 34 steps deep. It's only tested that a box gets made, has its grade's depth, teeth and latches, and is the one that it has always been. maker.tests records three boxes in full and 100 of each grade by a fingerprint, and slow/every_box.sh tries all 299,997.

The browser keeps 40 boxes on a shelf, as you left them. A box with a push, a pull, a pencil mark or a hint isn't untouched. A full shelf makes room by dropping its oldest untouched box, or else its oldest opened one, or else the oldest of all, and never the box that's being put there. Oldest means touched longest ago. The workshop names the box that a new one would replace.

The page's address names its box, so a friend can try the same one. A linked box is kept once you play it or press Another box, and room is made in the same way, but with no warning. While all 40 are begun, though, it stays off the shelf for as long as it's untouched, whatever you press. A link that names no box gives your latest one, or the first, with a notice.

**Proved** in shelf and app:
- Putting a box on the shelf changes no other, and looking one up gives its saved work.
- The shelf drops a box only to add a 41st, and in that order. So a half-solved box goes only if none of the 40 is untouched or opened.
- A box counts as untouched exactly when nothing is saved of it but its name.
- The rule for saving a box that hasn't just been ordered never drops a half-solved box for an untouched one. It leaves a box off only if that's untouched, and the shelf is full of begun ones. It's only tested that every save but an order's uses this rule, and the proof doesn't cover a shelf of more than 40, which the page never writes.
- Start over needs a yes in a dialog. It's only tested that nothing else blanks a box.

### Saving, and two tabs

A game outlasts a browser that's killed (test/crash.mjs imitates one). But the page may then show an older save for up to about half a second, and a move that's made in that time can be lost.

Two tabs share the shelf, and a tab that you've left saves nothing (test/two_windows.mjs). If both are played by hand at the same instant, a move can be lost. So can a walk's last step, if you move in another window within a few milliseconds of both that step and leaving.

If the saved shelf is damaged, every entry that can be read is kept, in order, and a notice says that some work couldn't be (shelf.tests damages generated shelves). Damage that leaves a valid shelf isn't noticed, such as one digit for another, a cut that joins two entries into one, or a misspelled field name, which can blank that box's game. Any notice stays until the next push, pull or change of box.

**Proved** in attempt, shelf and app:
- An attempt, its pencil marks and its pins come back just as they were saved. So does a shelf that has a box on it, and it isn't called damaged.
- Whatever saves the shelf has first asked for it to be read again. The proof would accept an old reading, such as one from the start of a walk, so it's only tested that a save keeps another tab's work.
- Resuming a box as the page loads saves nothing, and nor does news from another tab. It's only tested that no part of the page saves as it appears.

### Small screens

Any window that's at least 500 px each way shows the whole box, the report and its advice without scrolling. A small, wide one is laid out like a phone on its side, and in any other that's short of room the box shrinks. On a phone on its side, the whole box shows beside the report, and stays put as you scroll to the sheet.

With the first box, test/layout.mjs measures ten sizes of phone on its side and 81 sizes of window with a mouse or a touch screen. It also checks that no control covers another. test/chalk.mjs measures that the bars' chalk is at least 11 px wide and clear of the lid on a phone of 667 by 375, and that three letters on the drawer are at least 11 px and clear of the handle on five phones.

### Sound

Tones reach the speaker while sound is on, and none starts while it's off. The game plays and saves the same whichever call of Web Audio fails. test/sound.mjs hears which notes are played, but not how loud they are or how they sound.

**Proved** in bench and sound:
- While the box is shut, every push and pull has a sound to play, and a blocked one's includes the trembler's note.

## The code

    stet prove           # proves the rules above
    stet test --scripts  # needs Chromium too
    slow/every_box.sh    # makes and checks every box, in 9 to 13 minutes
    stet release         # writes the site to site/dist

| Part | Files in site/src |
|-|-|
| Rules, with no vars or views | bars, lock, puzzle, solver, maker, attempt, sketch, knowledge, ways, pins, shelf, grip, tug, layout, scene, words |
| Only for proofs and tests | solver_proof, inspection |
| State | bench (the game), saves (storage, other tabs and damage), walk, replay, preferences, commands, double_tap, fling, sound |
| The box | box_view, bar_view, bar_end, chalk, drawer, lid, mechanism, keepsake, materials, shapes |
| The rest of the page | app, masthead, report, notices, places, sheet, tracing, close_up, letter, replay_controls, workshop, help |

A file's tests are beside it, and links, two_tabs and full_shelf have tests of their own. The page's tests share player.tests, and the scripts in test/ share looking.mjs. The three layouts are in app.css.

The shelf is in the storage area `:unsent`. One that an earlier version left in `:local` is used until the first save, and is never changed. A damaged text is copied aside at the next save, to "shelf.unread" if none of it could be read, and otherwise to "shelf.replaced". A pin is saved as its number and twelve stops. Any whole numbers can be read there, so a pin that makes no sense is all that's lost, but anything else is damage to the box's entry.

A link or a saved game holds only a box's grade and number. So a change to maker.stet's choices changes everyone's boxes, and a saved game's pushes would then land on another lock. Run slow/every_box.sh after a change to the maker, the puzzle or the solver.

The page uses Stet's look, icons, dialog, shortcuts and tooltips, and leaves out three parts that might seem to fit. extra/undo restores an old value, where a step back here is a real move that the replay shows. widgets/tabs needs a panel for each choice, and the two replays share one box. widgets/toasts would take away a report that the player is still thinking about, or a notice before its time.
