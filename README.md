# The Cabinetmaker's Last Box

A wooden puzzle box, in a web page. Twelve bars cross under its lid, locked together by hidden teeth and notches. Push them, see which one trembles, sketch what you suspect, and free the drawer. Then the wood turns clear and replays your attempt, or the maker's own way in.

    stet run --watch    # serves it at http://127.0.0.1:8080
    stet test           # needs Node 22.15 or later, and Chromium
    stet release        # writes the site to site/dist

It's written in Stet, whose pages are experimental. It has only been tried in Chromium.

## How to play

- **Pull the drawer.** A bar that's holding it trembles.
- **Tap a bar's end** to push it one step, or **drag it** until a tooth stops it. Each bar has three stops. With a keyboard, type the bar's letter or number, and use the arrows.
- **Use the tracing sheet.** Choose a crossing, and pencil notches or wood in its close-up. What your pushes have shown for certain is inked in for you, unless you turn that off. The sheet slides with the bars, and can be laid on the lid.
- **Step back** reverses a step, and counts as one. **Hint** gives the next move of a shortest way in.
- **Another box** makes a new one, about 10, 20 or 34 steps deep. A first visit starts with Apprentice box No. 1. The browser keeps your last 40 boxes as you left them, and the page's address names the box, so a friend can try the same one.

## The rules that it keeps

These are proved, for every box and every run of pushes.

| Rule | In site/src |
|-|-|
| A move takes one bar one whole step, and moves no other. | lock.stet, attempt.stet |
| Bars never pass through one another: every tooth is always in a notch. Nothing but a tooth or its last stop ever stops a bar while the box is shut. | lock.stet, attempt.stet |
| Each box is built backward from its open state, and the maker's way frees its drawer. | puzzle.stet |
| Every move can be reversed, so none can jam the box. Opening the drawer ends the attempt. | lock.stet, puzzle.stet |
| The bar that's chosen to tremble is a true blocker. If several are, it's one of them. | lock.stet, attempt.stet |
| A pull opens the drawer exactly when every latch is released. | attempt.stet |
| Each square that's worked out as felt is true of the real lock. | attempt.stet |
| In the drawings' measures, a tooth lies over the square that the rules say it's in. | layout.stet |

These are only tested:

- That a box starts locked, is as deep as its grade says, and has no way in that's shorter than the maker's.
- That a hint is on a shortest way, and that the ink leaves out nothing that was felt.
- All that the page draws and says, including which bar is seen to tremble, the replay and the final figures.
- Dragging, the keys, the pencil, Step back, saving, links, and two tabs at once.

The sounds run in some tests, but nothing checks how they sound.

## The code

| Part | Files in site/src |
|-|-|
| Rules, with no vars or views | bars, lock, puzzle, solver, maker, attempt, sketch, shelf, grip, layout, scene, words |
| State | bench, replay, preferences, commands, sound |
| The box | box_view, bar_view, bar_end, drawer, lid, mechanism, keepsake, materials, shapes |
| The rest of the page | app, masthead, report, sheet, tracing, close_up, letter, replay_controls, workshop, help |

A link or a saved game holds only a box's grade and number. So a change to maker.stet's choices changes everyone's boxes, and a test pins three of them.

The page uses Stet's look, icons, dialog, shortcuts and tooltips. It leaves out three parts that might seem to fit. extra/undo restores an old value, where a step back here is a real move that the replay shows. widgets/tabs needs a panel for each choice, and the two replays share one box. widgets/toasts would take away a report that the player is still thinking about.
