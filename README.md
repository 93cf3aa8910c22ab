# The Crochet Surveyor

A puzzle about curvature, played on crochet. Missing stitches make fabric cup, and extra ones make it
ruffle, but this piece is pressed flat and too fuzzy to count. So you send a beetle around loops with
an arrow on its back. The arrow comes home turned by all the distortion inside, and from that you
work out where the irregular stitches are. Then the fabric relaxes into its real shape.

It's written in Stet, whose pages are experimental. It has been tried only in Chromium.

    stet run --watch     # serves the page, and needs Node 22.15 or later
    stet test --scripts  # needs Chromium, and the scripts in test/ need Python 3.10 or later
    stet prove
    stet release         # writes the site to site/dist

## Limits

- **A game may come down to a guess.** A simulated player ran out of steps before it was sure in 3 of
  480 games, all on the orchid and the reef. The allowances and pars are meant to be as they are.
- **A player can cheat,** which doesn't matter in a puzzle for one. The seed is in the browser's
  storage. If that's full, the page warns and plays on, so a reload gives back steps, a second try
  or the star that a suggestion cost.
- **Suggestions are good, and not the best possible.** A player who only follows them can still run out
  of steps. These are the rates over seeds 0 to 1,999 of each pattern:

  | Pattern | Sure within the allowance | Mean steps | Allowance |
  |-|-:|-:|-:|
  | Acorn cap | 100% | 49 | 120 |
  | Rose petal | 100% | 76 | 150 |
  | Oyster shell | 99.95% | 122 | 210 |
  | Pea pod | 100% | 150 | 300 |
  | Jester's hat | 100% | 188 | 320 |
  | Lettuce leaf | 100% | 240 | 420 |
  | Orchid | 99.5% | 208 | 350 |
  | Coral reef | 98.9% | 320 | 520 |

- **Counting takes longer after many overlapping loops.** On the reef, in Chromium on a desktop
  processor, a new forecast usually took 5 to 20 ms and a suggestion 60 to 110 ms. On the hardest of 200
  random notebooks, they took up to 75 ms and 270 ms. Neither has been timed on a phone.
- **The relaxed cloth is approximate.** A thread can end up as much as 27% longer or shorter than it
  should be, and nothing stops the cloth from passing through itself. That figure is measured, and not
  proved. In 20,000 pieces of each, the worst thread was 26.2% off on the reef and 24.0% on the orchid,
  and a typical piece's worst was about 13%. In 2,000 of each other pattern, none was over 14% off. In
  all of them, over nine threads in ten were within 3%.

## How to play

1. **Drag a loop** around some stitches. It snaps to the grooves between them, and each groove costs
   a step. Tap stitches to reshape it, and then send the beetle.
2. **Read the arrow.** A cup turns it the way that the beetle walked, and a ruffle turns it the other
   way, so the two can cancel. The page counts the arrangements that still fit, and dims the unlikely
   stitches unless you switch that off.
3. **Tap a stitch to pin it,** when there's no loop waiting. Tap again for the other kind of pin, a
   cross or nothing.
4. **Relax the fabric.** You get one try, with a star for being right, a second for being sure, and a
   third for keeping to par as well, with no suggestion. It waits until the beetle is back, and asks
   first unless the notebook proves your pins right. Each cup and ruffle in sight is outlined, with a
   line to a close-up in which its petals can be counted. Drag the piece to turn it over.

The page also helps you to choose a loop:

- **A forecast** of the waiting loop gives each turn that the arrow could come back with, and in how
  many of the arrangements that still fit. It's free, ignores pins and crosses, and has its own switch.
- **A loop that can teach nothing,** because only one turn is possible, is sent only after a question.
- **A suggestion** becomes the waiting loop. A game that has shown one earns two stars at most, so the
  first one asks. There's none if one arrangement fits, or else if fewer than six steps are left.
- **The notebook** says how many arrangements fitted before and after each walk, and marks those that
  taught nothing. Once the game is over, it says what was really inside each loop.

**Undo,** or Ctrl+Z (⌘Z on a Mac) while no dialog is open, takes back the latest move, and then the one
before that. It puts the pins, the crosses and the waiting loop as they were, and never changes
another pattern's game. It's free, there's no redo, and it's disabled during a drag.

- Only what changed the game is a move. While a refused line shows, Undo just clears that line.
- It's saved like any move, and dropped like any move if another tab has played on unheard.
- What could be taken back is forgotten on a reload, on opening or starting a game, and when another
  tab plays on in this one.
- **It can't take back what the player has learned,** since steps are never given back, there's one
  try, and a helped game never earns three stars. So Undo stops at the latest walk, and is disabled once
  the fabric is relaxed. It takes away a suggested loop, but the game still counts as helped.

There are eight patterns, and each hides its stitches in new places every time. Each pattern's game,
with any loop that's waiting, and its best stars are kept in the browser. "How to play" on the page
lists the keys. A key that's held acts once, though the arrows, Tab, scrolling and the slider repeat.

## The rules

These are **proved** of the game's rules, for every loop and every way of hiding the stitches, unless
the code crashes or never ends. They share one gap. It's only tested that the page gives the rules the
right game and loop, shows their answers, and never goes back to an earlier copy of a game. So it's only
tested that the Undo button, a reload or a second tab can't give back steps, a star or the one try.

*Loops and the arrow*

- The arrow's turn is a whole number of sixths: the sum of the distortions inside the loop, with the
  sign reversed for a loop that goes the other way. Full turns are kept. A stitch is "inside" if a line
  out from it crosses the loop an odd number of times.
- Walking a loop backward reverses the sign.
- A path along the grooves is accepted just when it closes and never meets itself. Nothing else can be
  walked or charged for. Snapping a drawn line to the grooves is only tested, and drops a crossing
  whose curl holds no stitch's middle.
- Any stitch can be enclosed by itself in six steps, and that loop turns the arrow just when the
  stitch is irregular.
- A tap that reshapes a loop takes in or leaves out just that stitch, and keeps the direction. When a
  tap is turned down is only tested.
- A line that isn't a loop leaves the waiting loop as it was, and so does clearing that line away. One
  that is a loop replaces it. Which keys and taps clear the line is only tested.

*Steps, pins and stars*

- A piece hides as many cups and ruffles as its pattern says, all on the chart, and no move shifts them.
- A walk costs its length, and is refused just when it's too long or the game is over. A refusal
  changes nothing. The total never passes the allowance, and every reading is true of the fabric.
  No other move spends steps or gives them back.
- The pins count as in just when there are exactly as many of each kind as the pattern hides. Nobody
  wins without that.
- A game is won just when it's over and its pins are exactly the irregular stitches, each of the right
  kind. Once it's over, no move changes it.
- A win earns one star, a second just when only one arrangement fits, and a third just when it's also
  within par and had no suggestion. The second is never earned while the stitches could be elsewhere.
- The warning before relaxing is true, and so are its figures. It's for the first of these that applies:
  the number of pins is wrong, so they can't win; they don't explain some readings, so they can't win;
  or several arrangements fit, so a win earns one star. If none applies, the pins win at least two stars.

*Counts, forecasts and suggestions*

- The count of arrangements that fit is what you'd get by trying each stitch in turn as regular, a cup
  and a ruffle.
- A notebook entry's two counts are the arrangements that fitted before that walk and after it. Its
  count of the cups and ruffles that were inside is right.
- A forecast lists just the turns that could come back, from the lowest to the highest, and its counts
  add up to the arrangements that fit. The walk reads one of those turns, and leaves just as many
  arrangements as were forecast for it.
- A turn is called certain just when the walk will rule nothing out, and the walk then reads that turn.
- There's no suggestion just when only one arrangement fits, or else fewer than six steps are left, and
  the right one of those reasons is given. A suggested loop is clockwise.
- Taking a suggestion spends no steps, and makes the game count as helped. No move undoes that, and a
  helped game never earns three stars.
- Only the readings give the hidden stitches away. Until the game is over, two pieces with the same
  readings, pins and crosses get the same forecasts, suggestions, warnings and counts of pins and steps.

*Undo and saving*

- An undo straight after a move puts the pins, the crosses and the waiting loop, with its direction,
  exactly as they were. What counts as a move, and several undos in a row, are only tested.
- No undo changes the readings, the steps, the help, the ending or the hidden stitches.
- A saved game comes back with the same hidden stitches, readings, steps, pins and crosses, and is over
  or helped just if it was. Its waiting loop comes back too, unless the game is over. The saved text
  reads back as it was written.
- Saving one pattern's game changes no other pattern's. A save is turned down just when it would
  overwrite a version of the game other than the one that the tab last saw.

These are **proved or checked by the compiler for the whole page**, including any code that's added
later. They're at the top of `site/src/app.stet`, and rest on Stet's experimental model of a page. Three
of them need a check or a yes to come first. That it was the right question, about the open game and its
waiting loop, is only tested.

- A walk is made only by sending the beetle, or by playing a saved game again. Only the Send button
  and a key on the chart can send it.
- The beetle is sent only after a check that the loop can teach something, or a yes.
- A suggestion is taken only after a check that the game is already helped, or a yes. Nothing else makes
  a game helped, but opening one that was saved so.
- The fabric is relaxed only after a check that there's nothing to warn of, or a yes. A game that was
  saved as over is opened relaxed.
- Stitches are hidden only when a game is opened.
- Only a walk measures the hidden stitches, and they're uncovered only once the game is over. New code
  in `hidden.stet` or `survey.stet` could get around this.

These are **checked at run time**, on every call:

- A mark is put on the chart, and not off it.
- A suggestion fits in the steps left, and has at least two possible turns. That one is always found is
  only tested.

These are **only tested**:

- That the rules' clockwise is clockwise on the screen, and that a line drawn by hand becomes the loop
  that it looks like, while a straight one or a slipped tap doesn't.
- That every stitch of every chart can be tapped, circled by hand and reached with the arrow keys.
- That a tap is turned down just when it would split the loop or make a hole.
- That the turn agrees with an arrow that's really carried over the curved cloth, by adding up the
  angles of its triangles.
- Which stitches are dimmed. That's compared with a list of all the arrangements, on every pattern.
- That the notebook's words are true of what's inside each loop.
- That the page shows nothing of the hidden stitches but the readings. The same moves are played on
  two pieces that read alike, and at eight moments the test compares all the text, the classes and
  styles outside the small drawings, and seven pixels of every stitch. Those include a forecast, a
  suggestion and its question. The seed is in the browser's storage, so someone who looks there can
  work the answer out.
- That Enter is the only key that sends the beetle, that each move is saved with the right seed, that
  a new game gets a new seed, and that two tabs keep to one game and say when a move is dropped.
- That a held key makes one move at most, and that the Enter that answers a question doesn't go on to
  send the beetle, held or pressed twice.
- That the fabric can't be relaxed while the beetle walks, that the question puts the open game's warning
  into the right words, and that declining changes nothing.
- That the allowances are fair. A simulated player is sure of the answer in time in at least 8 of 10
  games on each pattern, so an unlucky game can still come down to a guess.
- That following suggestions makes a player sure in at least 27 of 30 games on each pattern.
- That the forecast and the questions are about the open game's waiting loop, and that the forecast
  neither moves nor covers the chart.
- That the open game is the one that's marked as helped, and stays so through a reload and in another
  tab, and when a suggestion can be asked for.
- That a run of undos goes back through all that the player saw, which is compared with a plain list,
  and that the page notes each move and nothing else. That the moves are forgotten at a walk, at the
  ending and whenever the game is swapped, so that none is put back on another pattern.
- When the Undo button and its key work, what a screen reader is given, and that the button neither
  moves nor covers the chart.
- That the strip's buttons are whole, inside it and at least 44 pixels high, that the chart stays put as they
  come and go, and that the page doesn't scroll sideways. That's in windows from 320 pixels wide, and from
  360 with the browser's text at 20 pixels. Where there's no room, a button's label takes two lines.
- The steps that taught nothing, and that Escape in a drag or a second click on "Relax the fabric"
  loses nothing.
- That the cups and ruffles in sight are outlined, that a close-up has its stitch's petals, and that it
  hides no pin, outline or other close-up.
- That once the browser gives back a canvas that it took away, the whole picture returns by itself, with
  the game unchanged. One script restarts Chromium's graphics, and another loses each kind of canvas in turn.
- The relaxing, the keeping of best stars, and all else that the page shows and does.

## Where the brief was silent

- Clockwise is positive, for the walk and for the arrow.
- A loop that touches itself counts as crossing, since it would have to use a groove twice.
- A drawn line has to take in about a thirteenth of a stitch's area to count as a loop.
- A crossed line is shown in front of the waiting loop, which can't be sent or changed meanwhile.
  Escape, Space or a tap anywhere on the canvas clears just that line. The line itself isn't saved.
- Escape during any drag abandons just that line, and keeps the waiting loop.
- There's no forecast while a line is being drawn. On a phone the forecast is just under the buttons,
  and otherwise it's above the notebook.
- A loop that's too long is forecast, but isn't asked about, since it can't be sent.
- A loop that's kept behind a refused line counts as waiting, so there's no suggestion then.
- A helped game counts as under way, even if its suggestion was cleared.
- With fewer than six steps left, the page says that there's no suggestion before it's asked, too.
- "Play again" and "Next pattern" wait for a second after the fabric is relaxed.
- The second half of a double press that began off the chart, as in a dialog, doesn't reach the chart.
- For half a second after Enter answers a question, Enter neither sends the beetle nor asks whether to,
  on the chart or on the Send button. Any other press counts, and so does a click or Space on that button.
- Drawing the waiting loop again, the same way round, isn't a move to undo, wherever the line begins.
- Undo keeps its place at the left of the strip under the chart. A screen reader hears how many moves
  have been taken back in a row. There's no limit to them.
- The arrow is shown turning evenly along the walk, so that watching it gives nothing away.
- In three patterns each irregular stitch is two short or two over. The jester's hat makes a full turn.
- The outer round is a border, and is always regular.
- Tabs share each pattern's game and its waiting loop. If one has missed another's moves, its own next
  move is dropped and it catches up. It says so until the player's next move, which choosing a reading
  or declining a question isn't. A yes to any question does nothing if another tab has played
  meanwhile.
- A reload opens the pattern that any tab played last, which needn't be the one that this tab had open.
- A save that can't be read starts a new game.
- Forced colors, as in a high-contrast theme, leave the forecast its figures but no bars.
- The relaxed piece keeps the chart's stitches, and resizes them until the angles around each one are
  true. So stitches swell near a cup and shrink near a ruffle, which real ones don't. A close-up is a
  drawing of the stitch laid flat.

## The code

All of it is in `site/src`. The scripts in `test/` drive the built page, where a page test can't.

| | |
|-|-|
| The rules | `grid`, `loops`, `patterns`, `fabric`, `hidden`, `survey`, `deduction`, `verdict`, `risk`, `position` and `saves` |
| Choosing a loop | `forecast`, `suggestion` and `lessons` |
| The longer proofs | `proofs/`, where `loops` has the Jordan curve theorem for the chart |
| Drawing a loop | `plane`, `sketch` and `draft` |
| The real shape | `cloth`, `drape`, `space` and `spotting` |
| The page's state | `game`, `hints` and `relaxing` |
| What's shown | `app`, `words`, `views/` for the markup and input, and `paint/` for the canvas |

Of Stet's own parts, the page uses the look, icons, dialog, shortcuts, extra/gestures and extra/undo.
It leaves extra/zoomable, since the fabric is turned in space and not panned, and extra/data_table,
since the notebook is a list of buttons with nothing to sort or filter, and the forecast is a row of
bars. It leaves toasts too, because each message belongs beside the buttons that answer it.
