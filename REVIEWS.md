# Reviews

## 2027-01-09, at ccdc0f5

### Bug

1. **One press of Enter on "Show a loop," if it's held until it repeats, also sends the beetle.**
   - Input: a new oyster shell with seed 3. Press Tab five times to reach the chart, then S, and then Tab
     to reach "Show a loop." Hold Enter for half a second, so that it repeats once.
   - Right: "22 steps clockwise around 10 stitches" is waiting, with 210 steps left, as it is after a
     short press. The player only agreed to be shown a loop. The README says that a suggestion becomes
     the waiting loop, and "How to play" that it can be reshaped, cleared or sent.
   - Seen: the loop is walked at once. 188 steps are left, the notebook has the reading, and Undo is
     disabled, so the steps are gone for good. Two presses of Enter 120 ms apart do the same, though a
     double tap on that button doesn't.

### For the owner to decide

- **A held Escape goes on past what it was pressed for.** Declining "Walk a loop that can teach
  nothing?" with it, after Enter on the chart, also clears the waiting loop. So does clearing a refused
  line with it. Undo brings the loop back.
- **A held Ctrl+Z takes back every move since the latest walk,** and there's no redo.
- **Undo stops at a walk,** though the ticket has it take back any move. Pin (0, 0) and send the beetle
  around the middle seven, and neither can be taken back. The README says so, and why.
- **A player who only follows suggestions can run out of steps,** as the README says. On the reef with
  seed 1, that leaves 14 arrangements and no steps. It happened in 5 of seeds 0 to 299.
- **With storage full, a reload loses what was played since,** as the README says. At 1280 by 800, the
  warning also covers the middle of "Clear," "Reverse" and "Send the beetle" until it's dismissed.
- **A line that crosses itself isn't always refused.** A figure of eight with no stitch's middle in one
  half snaps to a plain loop around the other half, which is shown before it's sent.
- **A save that's cut short opens a new acorn cap,** with no word of the games that were there. I only
  got one by editing the storage.

### What else was tried

All of it was on the built page, in Chromium, and none of it showed a bug. Touch and key repeat were
emulated. No real phone, other browser or screen reader was used.

- About 2,500 random moves on all the patterns, by mouse, touch and keys, in two tabs and with reloads.
  About 300 undos were compared with a plain list, and about 460 forecasts with a separate count of every
  arrangement. Under touch, a tap just after a fast flick was lost, but so it is on a blank page.
- A game won on each pattern, and its stars. The back button, a frozen tab, and storage that's cleared.
- Double taps on the buttons and the questions, a second finger, a right click, a window that's turned
  during a drag, and Ctrl+Z behind dialogs, with Caps Lock and on other keyboard layouts.
- Windows from 320 to 1,920 pixels wide, and 50 long notebooks on the reef, of up to 75 walks. No move
  there took over 0.1 s.

## 2027-01-09, at af88275

A second look at the same code, in places that the first left out. Its bug and its questions still stand.

### Bugs

1. **If the browser restarts its graphics, the chart vanishes and doesn't come back.**
   - Input: a new oyster shell with seed 3, at 1280 by 800. Pin (1, 1). Restart Chromium's graphics
     process, as a driver's reset would. I forced that with the DevTools command `Browser.crashGpuProcess`,
     so I can't say how often players meet it. The canvas gets `contextlost`, and then `contextrestored`.
   - Right: the chart and the pin show again, since the browser has given the canvas back and the game is
     still open. SPEC.md has the player see the chart, and it can't be played without.
   - Seen, in every try: the canvas is empty, with no message, and still is 35 seconds later. The next move
     brings back the pin and the loop, but no stitches behind them. Nor does a walk, choosing the pattern
     again, or "Start afresh," which gives up the game for nothing. A relaxed piece vanishes too, and
     after a drag it's bare hexagons with no petals. A reload, a resize or another pattern mends the
     chart, and the saved game is unharmed.
2. **On a narrow phone, "Send the beetle" runs off the screen.** This only looks wrong, as it can still be
   tapped.
   - Input: a touch screen of 320 by 568. Draw around the oyster shell's middle seven.
   - Right: the three buttons fit in their strip, as they do in a window of that size with a mouse. The
     README and the ticket have the page work on a phone.
   - Seen: the button's label is cut off, and the page scrolls 21 pixels sideways. At 360 by 640 with the
     browser's text at 20 pixels, it reads "Send the b" and the page scrolls 64 pixels. At 740 by 360 with
     ordinary text, it sticks 14 pixels out of the strip.

### For the owner to decide

- **A reload opens the pattern that any tab played last.** Play the oyster shell in one tab and then the
  rose petal in another. Reloading the first shows the rose petal. Neither game is lost.
- **With forced colors, as in a high-contrast theme, the forecast has no bars,** and nor do the steps left.
  Their figures still show.
- **A circle that runs on past its start can be refused as crossing itself.** That was 14 of 583 rough
  ovals, each of which ran on by a tenth of a turn or more. It costs nothing.

### What else was tried

All of it was on the built page, in Chromium, and none of it showed a bug. Touch, the pen and key repeat
were emulated. No real phone, other browser or screen reader was used.

- The other 569 ovals, drawn both ways and over the chart's edge. Each took in just the stitches that the
  line went round, leaving aside any whose middle it grazed. A scribble of 60 laps took 60 ms a move.
- 195 notebook entries on all the patterns, six of them full turns. Each one's turn and words agreed with
  what the ending said was inside, and were the same after a reload. I also looked at 24 relaxed pieces.
- A double press on "Next pattern" when that has a loop waiting, and on "Send the beetle" with reduced
  motion. A held Enter on "Send the beetle," "Relax the fabric," "Start afresh" and a loop that can teach
  nothing, and on "Suggest a loop" in a helped game.
- A pen, a long press, a drag that's let go outside the window, and a dialog that opens during a drag.
- Storage that's blocked, dark mode, and eleven window sizes with three sizes of text.
