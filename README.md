# The Crochet Surveyor

This is a puzzle about curvature, played on crochet in a web page. Missing stitches make fabric cup, and
extra ones make it ruffle, but your piece is pressed flat and too fuzzy to count. So you send a beetle
around loops with an arrow on its back. From how far the arrow turns, you work out where the cups and
ruffles are, and then you watch the fabric relax into its real shape.

## Running it

It's written in Stet, whose pages are experimental, and it has been tried only in Chromium. With Node
22.15 or later, run the first of these, and open the address that it prints.

    stet run --watch     # serves the page
    stet test --scripts  # runs the tests, which need Chromium and Python 3.10 or later
    stet prove           # proves the claims
    stet release         # writes the site to site/dist

When they're run as root, the scripts in `test/` start Chromium without its sandbox.

## How to play

1. **Drag a loop** around some stitches on the chart. It waits there while you tap stitches to reshape
   it. Then send the beetle, by the button in the strip under the chart.
2. **Read the arrow.** A cup turns it the way that the beetle walked, and a ruffle turns it the other
   way, so the two can cancel. The notebook keeps each reading, and the page counts the arrangements of
   cups and ruffles that still fit.
3. **Tap a stitch to pin it,** when there's no loop waiting. Tap again for the other kind of pin, a cross
   or nothing.
4. **Relax the fabric** to see whether you were right. You can drag the piece to turn it over.

"How to play" on the page lists the keys.

### A first walk

A first visit opens the acorn cap, which hides one cup among 19 stitches and gives you 120 steps. This
walk goes the same way wherever the cup is.

1. Drag clockwise around all 19 colored stitches, just inside the dull border. The strip says "30 steps
   clockwise around 19 stitches".
2. Press "Send the beetle". The cup has to be inside, so the page asks "Walk a loop that can teach
   nothing?" Press "Walk anyway".
3. When the beetle is back, the strip says "The arrow turned 1/6 clockwise, with the walk". The notebook
   says "1 cup inside", and you have 90 steps left.

Now walk around just the middle seven. If the arrow turns, the cup is one of those 7, and if it doesn't,
it's one of the other 12. Go on dividing them until one arrangement fits.

## The rules

Each rule is listed by how sure it is.

- **Proved** rules hold for every loop and every way of hiding the stitches, unless the code crashes or
  never ends. They share one gap. It's only tested that the page gives them the right game and loop, shows
  their answers, and never goes back to an earlier copy of a game, which could give back steps, a star or
  the one try.
- Those that say **on the whole page** are proved or checked by the compiler even of code that's added
  later. They're at the top of `site/src/app.stet`, and rest on Stet's experimental model of a page.
- Two are **checked on every call,** as the page runs.
- The rest are **only tested,** and so is whatever else the page shows and does.

### Loops

Proved:

- A path along the grooves is accepted just when it closes and never crosses or touches itself. Nothing
  else can be walked or charged for.
- A tap that reshapes a loop takes in or leaves out just that stitch, and keeps the direction.
- A new loop replaces the one that's waiting. A line that isn't a loop leaves that as it was, and so does
  clearing the line away.

Only tested:

- A line that's drawn by hand snaps to the loop that it looks like, but loses a crossing whose curl holds
  no stitch's middle. It has to take in about a thirteenth of a stitch's area, so a straight line or a
  slipped tap isn't a loop.
- A tap is turned down just when it would split the loop or make a hole.
- A crossed line is refused, and shown in front of the waiting loop. That still counts as waiting, but
  can't be sent or changed until Escape, Space or a tap anywhere on the canvas clears the line. Undo also
  clears just a refused line, and such a line is never saved.
- Escape during any drag abandons just that line.
- Every stitch of every chart can be tapped, circled by hand and reached with the arrow keys.

### Walks and the arrow

Proved:

- The arrow's turn is a whole number of sixths, and full turns are kept. It's the sum of the distortions
  inside the loop, with the sign reversed for a loop that's walked the other way. A stitch is inside if a
  line out from it crosses the loop an odd number of times.
- Any stitch can be enclosed by itself in six steps, and that loop turns the arrow just when the stitch is
  irregular.
- A walk costs a step for each groove. It's refused just when it's too long or the game is over, and a
  refusal changes nothing. The total never passes the allowance, and every reading is true of the fabric.
  No other move spends steps or gives them back.
- On the whole page, a walk is made only by the Send button, by a key on the chart, or by playing a saved
  game again.

Only tested:

- Clockwise on the screen is positive, for the walk and for the arrow.
- The turn agrees with an arrow that's really carried over the curved cloth.
- Enter is the only key that sends the beetle.

### The hidden stitches

There are eight patterns. In three of them, each irregular stitch is two short or two over, so the
jester's hat makes a full turn. The outer round is a border, and is always regular.

Proved:

- A piece hides as many cups and ruffles as its pattern says, all on the chart, and no move shifts them.
- Until the game is over, two pieces with the same readings, pins and crosses get the same forecasts,
  suggestions, warnings and counts of pins and steps.
- On the whole page, stitches are hidden only when a game is opened. Only a walk measures them, and they're
  uncovered only once the game is over. New code in `hidden.stet` or `survey.stet` could get around this.

Only tested:

- Each new game gets a new seed, which hides its stitches in new places.
- The page shows nothing of them but the readings, so the arrow is shown turning evenly along a walk. A
  test compares the text, styles and pixels of two pieces that read alike, at eight moments of a game.

### Counts and forecasts

Proved:

- The count of arrangements that fit is what you'd get by trying each stitch in turn as regular, a cup and
  a ruffle.
- A notebook entry's two counts are the arrangements that fitted before that walk and after it. Its count
  of the cups and ruffles that were really inside, which shows once the game is over, is right.
- A forecast lists just the turns that the waiting loop could give, from the lowest to the highest, and its
  counts add up to the arrangements that fit. The walk reads one of those turns, and leaves just as many
  arrangements as were forecast for it.
- A turn is called certain just when the walk will rule nothing out, and the walk then reads that turn.

Only tested:

- The unlikely stitches are dimmed. That and the forecast each have a switch.
- The notebook's words are true of what's inside each loop. It marks the walks that taught nothing, and the
  ending adds up their steps.
- A forecast is free, and ignores pins and crosses. There's one even for a loop that's too long, but none
  while a line is being drawn.

### Suggestions

Proved:

- There's no suggestion just when only one arrangement fits, or else fewer than six steps are left, and the
  right one of those reasons is given. A suggested loop is clockwise.
- Taking one spends no steps, and makes the game count as helped, which no move undoes. On the whole page,
  nothing else makes a game helped, but opening one that was saved so.

It's checked on every call that a suggestion fits in the steps left, and has at least two possible turns.

Only tested:

- A suggestion is always found, and becomes the waiting loop. It can't be asked for while a loop is waiting,
  being drawn or being walked, or once the game is over.
- With fewer than six steps left, the page says that there's none before it's asked, too.
- A helped game counts as under way, even if its suggestion was cleared.

### Pins, stars and the ending

Proved:

- The pins count as in just when there are exactly as many of each kind as the pattern hides. Nobody wins
  without that.
- A game is won just when it's over and its pins are exactly the irregular stitches, each of the right
  kind. Once it's over, no move changes it, so there's one try.
- A win earns one star, a second just when only one arrangement fits, and a third just when it's also
  within par and wasn't helped. The second is never earned while the stitches could be elsewhere.

It's checked on every call that a pin or a cross is put on the chart, and not off it.

Only tested:

- The fabric can't be relaxed while the beetle walks.
- Each cup and ruffle in sight is then outlined, with a line to a close-up that has its petals laid flat. A
  close-up hides no pin, outline or other close-up.

### Questions

Proved:

- On the whole page, the beetle is sent only after a check that the loop can teach something, or a yes. A
  suggestion is taken only after a check that the game is already helped, or a yes. The fabric is relaxed
  only after a check that there's nothing to warn of, or a yes, unless the game was saved as over.
- The warning before relaxing is true, and so are its figures. It's for the first of these that applies:
  the number of pins is wrong, so they can't win; they don't explain some readings, so they can't win; or
  several arrangements fit, so a win earns one star. If none applies, the pins win at least two stars.

Only tested:

- Each check and question is about the open game and its waiting loop, and has the right words. Declining
  changes nothing.
- A loop that's too long isn't asked about, since it can't be sent.
- "Start afresh" asks first if the game is under way.

### Undo

Proved:

- An undo straight after a move puts the pins, the crosses and the waiting loop, with its direction,
  exactly as they were.
- It can't take back what the player has learned, so it never changes the readings, the steps, the help,
  the ending or the hidden stitches.

Only tested:

- The button takes back the latest move and then the one before, with no limit and no redo. So does Ctrl+Z,
  or ⌘Z on a Mac, while no dialog is open. Neither works during a drag.
- Only what changed the game is a move. Drawing the waiting loop again, the same way round, isn't one,
  wherever the line begins. Taking a suggestion is.
- The moves are forgotten at a walk, at the ending, on a reload, on opening or starting a game, and when
  another tab plays on in this one. So Undo never changes another pattern's game.
- A screen reader hears how many moves have been taken back in a row.

### Saving, and other tabs

Proved:

- A saved game comes back with the same hidden stitches, readings, steps, pins and crosses, and is over or
  helped just if it was. Its waiting loop comes back too, unless the game is over. The saved text reads
  back as it was written.
- Saving one pattern's game changes no other pattern's. A save is turned down just when it would overwrite
  a version of the game other than the one that the tab last saw.

Only tested:

- The browser keeps each pattern's game and its best stars. Every move is saved, and so is every undo.
- Tabs share those games. If one has missed another's moves, its own next move or undo is dropped, and it
  catches up. It says so until the player's next move, which choosing a reading or declining a question
  isn't.
- A yes to any question does nothing if another tab has played meanwhile.
- A reload opens the pattern that any tab played last, which needn't be the one that this tab had open.
- A save that can't be read starts a new game.

### Slips of the hand

Only tested:

- A key that's held acts once, though the arrows, Tab, scrolling and the slider repeat.
- The second half of a double press that began off the chart, as in a dialog, doesn't reach the chart.
- For half a second after Enter answers a question, Enter neither sends the beetle nor asks whether to, on
  the chart or on the Send button. Any other press counts, and so does a click or Space on that button.
- "Play again" and "Next pattern" wait for a second after the fabric is relaxed.

### The screen

Only tested:

- Neither the strip nor the forecast moves or covers the chart. Undo keeps its place at the strip's left.
  On a phone the forecast is just under the strip, and otherwise it's above the notebook.
- The strip's buttons are whole, inside it and at least 44 pixels high, and the page doesn't scroll
  sideways. That's in windows from 320 pixels wide, or from 360 with the browser's text at 20 pixels.
  Where there's no room, a button's label takes two lines.
- Once the browser gives back a canvas that it took away, the whole picture returns by itself, with the
  game unchanged.

## Limits

- **A game may come down to a guess,** and the allowances and pars are meant to be as they are. The tests
  ask that a simulated player be sure in time in 8 of 10 games on each pattern. It ran out of steps in 3 of
  480 games, all on the orchid and the reef.
- **Suggestions are good, and not the best possible.** The tests ask that following them make a player sure
  in 27 of 30 games on each pattern. These are the rates over seeds 0 to 1,999:

  | Pattern | Sure within the allowance | Mean steps | Allowance |
  |-|-:|-:|-:|
  | Acorn cap | 100% | 49 | 120 |
  | Rose petal | 100% | 76 | 150 |
  | Oyster shell | 99.95% | 122 | 210 |
  | Pea pod | 100% | 150 | 300 |
  | Jester's hat | 100% | 188 | 320 |
  | Lettuce leaf | 100% | 240 | 420 |
  | Orchid | 99.5% | 208 | 350 |
  | Coral reef | 98.9% | 320 | 520 |

- **A player can cheat,** which doesn't matter in a puzzle for one. The seed is in the browser's storage.
  If that's full, the page warns and plays on, so a reload gives back steps, a second try or the star that
  a suggestion cost.
- **Counting takes longer after many overlapping loops.** On the reef, on a desktop, a forecast usually took
  5 to 20 ms and a suggestion 60 to 110 ms. On the hardest of 200 random notebooks, they took 75 ms and
  270 ms. Neither has been timed on a phone.
- **The relaxed cloth is approximate.** It keeps the chart's stitches, and resizes them until the angles
  around each are true, so they swell near a cup and shrink near a ruffle, which real ones don't. Nothing
  stops it from passing through itself. In the pieces that were measured, over nine threads in ten were
  within 3% of their length, and the worst was under 27% off.
- **Forced colors,** as in a high-contrast theme, leave the forecast its figures but no bars.

## The code

All of it is in `site/src`. The scripts in `test/` drive the built page, where a page test can't.

| | |
|-|-|
| The rules | `grid`, `loops`, `patterns`, `fabric`, `hidden`, `survey`, `deduction`, `verdict`, `risk`, `position` and `saves` |
| Choosing a loop | `forecast`, `suggestion` and `lessons` |
| The longer proofs | `proofs/`, where `loops` has the Jordan curve theorem for the chart |
| Turning a line into a loop | `plane`, `sketch` and `draft` |
| The real shape | `cloth`, `drape`, `space` and `spotting` |
| The page's state | `game` for the open game and its moves, and `saving`, `drawing`, `walking`, `stars`, `hints` and `relaxing` |
| What's said | `words`, `notice` for what's said of the latest move, and `views/prompt` for the strip's wording |
| Input | `keys`, `pointer`, `slips` and `asking`, in `views/` |
| What's shown | `app`, the rest of `views/`, and `paint/` for the canvas |
| The tests' helpers | `helpers.tests` for the rules, and `playing.tests` for the page |

Of Stet's own parts, the page uses the look, icons, dialog, shortcuts, extra/gestures and extra/undo. It
leaves extra/zoomable, since the fabric is turned in space and not panned, and extra/data_table, since the
notebook is a list of buttons with nothing to sort or filter, and the forecast is a row of bars. It leaves
toasts too, because each message belongs beside the buttons that answer it.
