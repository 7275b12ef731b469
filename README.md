# The Cabinetmaker's Last Box

A wooden puzzle box, in a web page. Twelve bars cross under its lid, locked together by hidden teeth and notches. Push them, see which one trembles, sketch what you suspect, and free the drawer. Then the wood turns clear and replays your attempt, or the maker's own way in.

    stet run --watch     # serves it at http://127.0.0.1:8080
    stet prove           # proves the rules below
    stet test --scripts  # needs Node 22.15 or later, and Chromium
    slow/every_box.sh    # makes and checks every box, in about seven minutes
    stet release         # writes the site to site/dist

It's written in Stet, whose pages are experimental. It has only been tried in Chromium.

## How to play

- **Pull the drawer.** A bar that's holding it trembles. A mouse pulls as it's pressed. A finger or a pen pulls once, when it has gone 22 px down, or else as it lifts, unless it's 22 px or more to one side by then.
- **Swipe up from the drawer** to scroll, as from the lid. A finger that has gone more than 12 px up never pulls, wherever it goes next. One that comes down on a page that's still moving neither pulls nor pushes.
- **Tap a bar's end** to push it one step, or **drag it** until a tooth stops it. Each bar has three stops. With a keyboard, type the bar's letter or number, and use the arrows.
- **Some bars may never move.** When one of those stops a push, the advice says so.
- **Use the tracing sheet.** Choose a crossing, and pencil notches or wood in its close-up. What your pushes have shown for certain is inked in for you, unless you turn that off. The sheet slides with the bars, and can be laid on the lid.
- **Chalk** on a bar's end forecasts its push, while the box is shut, and never prevents it. A push aims at six squares, one at each of its bar's crossings, and you've been to a square if its two bars have stood at those stops together in this attempt. The first of these that fits is the forecast: *stopped* if a knock has shown one of the six to be wood, *sure* if you've been to all six, *doubtful* if one that you haven't been to is pencilled as wood, *hopeful* if one is pencilled as a notch, and otherwise *untried*, which is a question mark. A push past the last stop gets none. With ink off, chalk goes by the pencil alone, and "Chalk the bars" hides it.
- **Chalk on the drawer** has the letter of each bar that has trembled at a pull in this attempt, in alphabetical order, while the box is shut. It never prevents a pull or changes one. Each letter's mark goes by those pulls, and by the rule that a bar lets go at just one end of its travel. It's *stopped* (holding the drawer) at the middle stop or where the bar has trembled at a pull, and *sure* (let go) at the end opposite one where it has. A bar that has only trembled at its middle stop is *untried* at both ends, since chalk never gives away the hidden lock. Nothing is read into which of several bars trembled, or how many latches a grade has. With ink off every letter is untried, and "Chalk the bars" hides them.
- **Pin this position** keeps where all twelve bars stand, under the lowest free name from Pin I to Pin V. The start and a pinned position can't be pinned. Start and each pin say how many sure pushes away they are, whatever the switches say. Pins are saved with their box, Start over removes them, and they don't show once the drawer is open. A saved pin is left out, with no notice, if sure pushes can't reach it or it has no name of its own from I to V.
- **Choose Start or a pin** to walk there by a shortest run of sure pushes. The first step comes at once, and then four a second, each an ordinary push. A push, a pull, Step back, a hint, another walk, Start over, a change of box, a reload, leaving its tab or window, or another tab's move in this box ends the walk. Nothing else does, so it goes on if you pencil, pin, or choose the place that it's passing. If you remove the pin that it's heading for, it still goes there, but the report doesn't name the pin.
- **Step back** reverses a step, and counts as one. **Hint** gives the next move of a shortest way in.
- **Another box** makes a new one, about 10, 20 or 34 steps deep. A first visit starts with Apprentice box No. 1. The browser keeps 40 boxes on a shelf, as you left them, and the page's address names the box, so a friend can try the same one. A linked box is kept once you play it or press Another box. But while all 40 are begun, it stays off the shelf for as long as it's untouched, whatever you press.
- **A double tap or double click** that opens or closes a dialog does just what one does. After a tap has opened or closed one, a press is ignored if it begins less than 0.4 seconds after that tap ended, and less than 50 px from it. Any other press acts as usual, and keys never wait.
- **A full shelf** makes room by dropping its oldest untouched box, or else its oldest opened one, or else the oldest of all, and never the box that's being put there. Oldest means touched longest ago. A box with a push, a pull, a pencil mark or a hint isn't untouched. The workshop names the box that a new one would replace. A linked box that's kept takes its place by the same rule, but with no such warning.
- **If the saved shelf is damaged,** every entry that can be read is kept, in order, and a notice says that some work couldn't be. **A link that names no box** gives your latest one, or the first, and a notice too. Each notice stays until the next push, pull or change of box.
- **Two tabs** share the shelf. A tab that you've left saves nothing, since its walk ends. If both are played by hand at the same instant, a move can be lost. So can a walk's last step, if you move in another window within a few milliseconds of both that step and leaving.
- **On a phone on its side,** the whole box shows beside the report, and stays put as you scroll to the sheet.
- **Any window that's at least 500 px each way** shows the whole box, the report and its advice without scrolling. A small, wide one is laid out like a phone on its side, and in any other that's short of room the box shrinks.
- **The replay** waits while its tab is hidden.
- **Guesses** are scored once the drawer is open, and the sheet crosses out any wrong one that ink hasn't covered. One that ink has corrected still counts as wrong. Those at a crossing with no tooth are neither scored nor crossed out, and with no scored guess there's no figure.

## The rules that it keeps

These are proved, for every box and every run of pushes, within the limits that follow the table.

| Rule | In site/src |
|-|-|
| A move takes one bar one whole step, and moves no other. | lock.stet, attempt.stet |
| Bars never pass through one another: every tooth is always in a notch. Nothing but a tooth or its last stop ever stops a bar while the box is shut. | lock.stet, attempt.stet |
| Each box is built backward from its open state, and the maker's way opens its drawer. | puzzle.stet, attempt.stet |
| Every box starts locked, and no way in is shorter than the maker's. | maker.stet |
| Every move can be reversed, so no run of them can jam the box. Opening the drawer ends the attempt. | lock.stet, attempt.stet |
| A bar is chosen to tremble exactly when something blocks a push or a pull, and it's a true blocker. If several are, it's one of them. | lock.stet, attempt.stet |
| When a bar stops a push, the advice suggests moving that bar if it can ever move, and otherwise says that it never does. | puzzle.stet, words.stet |
| A pull opens the drawer exactly when every latch is released. | attempt.stet |
| The history has every push and pull, in order, with its true outcome. A refusal that's repeated at once is entered once. | attempt.stet |
| A replay goes by whole steps, from the start to where the bars are. Each blocked push or pull in it has a true blocker to tremble. | scene.stet |
| Step back's move always slides, and undoes the latest step that hasn't been undone. It only runs out at the start. | attempt.stet |
| The search behind a hint finds a way that frees the drawer, and no way is shorter. | solver.stet |
| An attempt, its pencil marks and its pins come back just as they were saved. So does a shelf that has a box on it, and it isn't called damaged. | attempt.stet, shelf.stet |
| Putting a box on the shelf changes no other, and looking one up gives its saved work. | shelf.stet |
| The shelf drops a box only to add a 41st. Of the 40 that were there, it drops the oldest untouched one, or else the oldest opened one, or else the oldest. So a half-solved box goes only if none of the 40 is untouched or opened. | shelf.stet |
| The rule for saving a box that hasn't just been ordered never drops a half-solved box for an untouched one. It leaves a box off only if that's untouched, and the shelf is full of begun ones. | shelf.stet |
| A box counts as untouched exactly when nothing is saved of it but its name. | shelf.stet |
| Start over needs a yes in a dialog. | app.stet |
| A push, or anything else that saves the shelf, has first asked for it to be read again. | app.stet |
| Resuming a box as the page loads saves nothing, and nor does news from another tab. | app.stet |
| Each square that's worked out to be a notch or wood, for the ink, really is one. | attempt.stet |
| A touch of the pencil changes its own square, and no other. | sketch.stet |
| The score counts every guess at a crossing that has a tooth, and no other. The wrong ones among them that ink hasn't covered are crossed out, and nothing else is. | sketch.stet |
| The chalk on a bar's end is the first of the five forecasts that fits, and only a push past the last stop has none. A sure push always slides, and a stopped one always knocks. | knowledge.stet |
| The drawer's letters are just the bars that have trembled at a pull, in alphabetical order. | knowledge.stet |
| With ink on, a letter that's marked stopped is holding the drawer, and one that's marked sure isn't. One is untried only if its bar is at an end, and has trembled at pulls only from its middle stop. | knowledge.stet |
| Once the page has taken a tap, a drag or a key as a push or a pull, it's tried on the box, whatever is chalked. | bench.stet |
| The way to Start or a pin is made of sure pushes, no such way is shorter, and one is found if there is any. A walk's next push begins that way, and always slides. | ways.stet, solver.stet |
| Chalk, distances and walks give nothing away. They go by what you've felt and pencilled, and never by the rest of the lock. | knowledge.stet, ways.stet |
| No push or pull puts Start or a pin out of reach of sure pushes. | ways.stet |
| A new pin keeps where the bars stand, under the lowest free name. It's refused in just four cases: at the start, at a pin, with five in use, and once the drawer is open. | pins.stet |
| Adding or removing a pin changes no other. Of the saved pins that can be read, loading drops just those that sure pushes can't reach. | pins.stet |
| While the box is shut, every push and pull has a sound to play, and a blocked one's includes the trembler's note. | bench.stet, sound.stet |
| In the drawings' measures, a tooth lies over the square that the rules say it's in. | layout.stet |

Where the proofs stop:

- The proofs cover the rules' answers, and not what's on the screen. It's only tested that the page passes on each tap and key, gives the rules the right box, history and switches, and shows what they answer. The proofs in app.stet and bench.stet also rely on Stet's experimental model of a page.
- That a save keeps another tab's work is only tested. The proof would accept an old reading of the shelf, such as one from the start of a walk. It's also only tested that no part of the page saves as it appears, and that nothing but Start over blanks a box.
- That every save but an order's goes by the rule for a box that hasn't been ordered is only tested (full_shelf.tests). Nor does that proof cover a shelf of more than 40, which the page never writes.
- No proof says that making a box, or a search, finishes without an error.
- The proofs and the code share some definitions, so a mistake in one of those could get past both. They include when a tooth has room, when a square is a notch or wood, and when a latch is released (lock.stet), which square a tooth is in (bars.stet), and which knocks the chalk goes by (`Outcome.knock` in attempt.stet). These are only tested.

These are only tested:

- That a box gets made, has its grade's depth, teeth and latches, and is the one that it has always been. The tests try 100 boxes of each grade, and slow/every_box.sh tries all 299,997.
- That just the blocker is seen to tremble, or is lit if motion is reduced; that the wood is solid until it's seen to clear; that a replay's step ends before the next, and its slider doesn't glide; that no control covers another; and that the box and the report fit on ten sizes of phone on its side. test/seen.mjs and test/layout.mjs measure these in Chromium, on the first box.
- That the box and the report fit in 81 sizes of window from 500 by 500 up, with a mouse or a touch screen (test/layout.mjs).
- That the page draws, saves and replays the game that was played. bench.tests plays nine games beside a plain model, two of them with pins and walks.
- That each bar's end shows its own forecast and gives it to a screen reader, what the two switches do to chalk, and the order of the list of places. test/chalk.mjs measures that the marks are at least 11 px wide on a phone of 667 by 375, and clear of the lid.
- That the drawer shows its letters and marks and gives them to a screen reader, that a tap on one is an ordinary pull, and what the switches, a reload, Start over and opening do to them (drawer.tests). test/chalk.mjs measures that three are at least 11 px in size on five phones, and clear of the handle.
- A walk's pace, what ends it and what doesn't, and what's reported on arriving (walk.tests). That a tab that has been left saves nothing, and that a walk costs no move in another window (test/two_windows.mjs).
- All else that the page draws and says, including the final figures, and that the ink leaves out nothing that was felt.
- That damage to a saved shelf loses no entry that it didn't touch, and that the loss of one is reported. shelf.tests damages generated shelves. Damage that leaves a valid shelf isn't noticed, such as one digit for another, a cut that joins two entries into one, or a misspelled field name, which can blank that box's game.
- When each notice comes and goes, and which box the workshop names.
- That a replay only steps on from a scene that has been drawn.
- That the second half of a double tap reaches nothing, in a dialog or behind one (test/double_tap.mjs).
- That a finger on the drawer either pulls once or scrolls, and that one that stops a moving page does nothing to the box (test/swipes.mjs).
- Taps and drags (test/gestures.mjs), the keys, the order of the pencil's marks, links, the browser's storage, and two tabs at once.
- That an outcome's tones reach the speaker while sound is on, that none starts while it's off, and that the game plays and saves the same whichever call of the browser's Web Audio fails (test/sound.mjs).
- That a game outlasts a browser that's killed. test/crash.mjs takes away the storage that such a browser loses.

Three things are checked as the page runs, wherever they aren't proved: that a search starts with every tooth in a notch, that every listed place has a sure way to it, and that a replay's position is within its history.

The tests hear which notes are played, but not how loud they are or how they sound.

## The code

| Part | Files in site/src |
|-|-|
| Rules, with no vars or views | bars, lock, puzzle, solver, maker, attempt, sketch, knowledge, ways, pins, shelf, grip, tug, layout, scene, words |
| Only for proofs and tests | solver_proof, inspection |
| State | bench, replay, preferences, commands, double_tap, fling, sound |
| The box | box_view, bar_view, bar_end, chalk, drawer, lid, mechanism, keepsake, materials, shapes |
| The rest of the page | app, masthead, report, notices, places, sheet, tracing, close_up, letter, replay_controls, workshop, help |

The shelf is in the storage area `:unsent`. One that an earlier version left in `:local` is used until the first save, and is never changed. A damaged text is copied aside at the next save, to "shelf.unread" if none of it could be read, and otherwise to "shelf.replaced".

A pin is saved as its number and twelve stops, and any whole numbers can be read there, so a pin that makes no sense is all that's lost. Anything else in their place is damage to the box's entry.

A link or a saved game holds only a box's grade and number. So a change to maker.stet's choices changes everyone's boxes, and a saved game's pushes would then land on another lock. maker.tests records three boxes in full and 300 by a fingerprint. Run slow/every_box.sh after a change to the maker, the puzzle or the solver.

The page uses Stet's look, icons, dialog, shortcuts and tooltips. It leaves out three parts that might seem to fit. extra/undo restores an old value, where a step back here is a real move that the replay shows. widgets/tabs needs a panel for each choice, and the two replays share one box. widgets/toasts would take away a report that the player is still thinking about, or a notice before its time.
