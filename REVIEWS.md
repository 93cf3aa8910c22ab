# Reviews

## 2027-01-09, at ccdc0f5

### Bug

1. **One press of Enter on "Show a loop," if it's held until it repeats, also sends the beetle.**
   - Input: a new oyster shell with seed 3. Press Tab five times to reach the chart, then S, and then Tab
     to reach "Show a loop." Hold Enter for half a second, so that it repeats once.
   - Right: "22 steps clockwise around 10 stitches" is waiting, with 210 steps left, as it is after a
     short press. The player only agreed to be shown a loop. The README says that a suggestion becomes
     the waiting loop, and "How to play" that it can be reshaped, cleared or sent.
   - Seen: the loop is walked at once. 188 steps are left, the notebook has the reading, and Undo is
     disabled, so the steps are gone for good. Two presses of Enter 120 ms apart do the same, though a
     double tap on that button doesn't.

### For the owner to decide

- **A held Escape goes on past what it was pressed for.** Declining "Walk a loop that can teach
  nothing?" with it, after Enter on the chart, also clears the waiting loop. So does clearing a refused
  line with it. Undo brings the loop back.
- **A held Ctrl+Z takes back every move since the latest walk,** and there's no redo.
- **Undo stops at a walk,** though the ticket has it take back any move. Pin (0, 0) and send the beetle
  around the middle seven, and neither can be taken back. The README says so, and why.
- **A player who only follows suggestions can run out of steps,** as the README says. On the reef with
  seed 1, that leaves 14 arrangements and no steps. It happened in 5 of seeds 0 to 299.
- **With storage full, a reload loses what was played since,** as the README says. At 1280 by 800, the
  warning also covers the middle of "Clear," "Reverse" and "Send the beetle" until it's dismissed.
- **A line that crosses itself isn't always refused.** A figure of eight with no stitch's middle in one
  half snaps to a plain loop around the other half, which is shown before it's sent.
- **A save that's cut short opens a new acorn cap,** with no word of the games that were there. I only
  got one by editing the storage.

### What else was tried

All of it was on the built page, in Chromium, and none of it showed a bug. Touch and key repeat were
emulated. No real phone, other browser or screen reader was used.

- About 2,500 random moves on all the patterns, by mouse, touch and keys, in two tabs and with reloads.
  About 300 undos were compared with a plain list, and about 460 forecasts with a separate count of every
  arrangement. Under touch, a tap just after a fast flick was lost, but so it is on a blank page.
- A game won on each pattern, and its stars. The back button, a frozen tab, and storage that's cleared.
- Double taps on the buttons and the questions, a second finger, a right click, a window that's turned
  during a drag, and Ctrl+Z behind dialogs, with Caps Lock and on other keyboard layouts.
- Windows from 320 to 1,920 pixels wide, and 50 long notebooks on the reef, of up to 75 walks. No move
  there took over 0.1 s.
