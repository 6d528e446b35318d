# Reviews

## 2027-01-08, of commit d6ea3a1

One bug, which is rare, and one gap for the owner to decide.

### What was tried

All of it was on the built site, in Chromium.

- Forty whole games of random moves, with reloads, were compared with a model written apart from the
  program. Every stamp, visit, occasion, fear, reserve, hearing, launch question, flaw, unfolding
  and score agreed. They launched in weeks 8 to 16, with as little as $1M left.
- Double clicks and double taps on 19 controls at four screen sizes, and Enter pressed twice or held
  on eight. None made a second move or answered a question.
- A repair in a second tab while the launch question was open, and a new telescope seen from a
  second tab. Eight damaged saves, a save of 20,000 moves, and full or blocked storage.
- Far time zones, a German locale, and screens from 320 pixels wide.

### Bug: after one failed save and a move in another tab, a tab never saves again

**Input.** Open seed 7, with week 8 booked, in two tabs.

1. Fill the browser's storage for the site. In tab A, visit C2. It says "Your changes couldn't be
   saved on this device." Press "Dismiss".
2. Free the storage. In tab B, visit B1, which is saved. Leave tab B.
3. In tab A, end each week, taking the hearings as they open, and launch. Press "Build a new
   telescope" and "Start again". Reload.

**The right answer.** README.md says that the game is saved after every move, that tabs share one
game, and that the page says so when another tab has changed it. There's room again from step 2 on.
So tab A should either save its moves, or take up tab B's game and say so. With no move in tab B,
it does save them all at its next move.

**What it did.** Tab A played the whole game, showed "Your best telescope found 2,083 galaxies.",
and saved none of it. It gave no notice after step 1. The reload showed week 1 with B1 visited, and
the best score was gone. Without "Dismiss", the same is lost, but the first notice stays up.

### For the owner to decide

**The forecast is far too hopeful about a fault that only a memo admitted.** This is the open
question in README.md, and it's deliberate. On seed 7, book week 9, make no visit, have no word, and
take the hearings as they open. The question names just C2, and expects 95% and 12,725 galaxies.
By the ticket's rule, with C2 as the only flaw, it would be 85% and 10,187. Visiting C2 changes the
forecast to just that, though the mirror is no worse. Paying for its repair, too late, lowers the
sharpness to 86%.

The forecast was asked for to judge a delay by, and here it shows a third of the sharpness that the
fault costs. The question doesn't say which mirrors are guessed at. It differed from the ticket's
rule in 22 of the 40 games, and at worst gave nearly twice the galaxies. The launch never beat it.

The other gaps that README.md names, a repair's price from a memo and a save that skips a hearing,
behaved as it says, and the owner has already settled them.

## 2027-01-09, of commit 891695c

No new bug. The one above is still there, and there are three small things for the owner to decide.

### What was tried

All of it was on the built site, in Chromium, and mostly on what the last review left alone.

- In 30 whole games of random moves, the inquiry was compared with what the desk had shown. Every
  week's memos, corrections and bars, the share of the truth heard, and the records of faults and
  hearings agreed. So did the map in each week.
- The picture's flaws were picked by mouse and by touch at five screen sizes, and after zooming and
  dragging. Each kind of flaw can be seen in each ring at its mildest, severity 24 to 26.
- Each column of the record of faults was sorted both ways. The unfolding's weeks were stepped past
  both ends with bursts of clicks, on a slowed processor too.
- A whole game by keyboard alone, Escape in a question over Help, and a reload during the liftoff.
- Coming back by the Back button, a frozen tab, cleared storage, and a launch or a new telescope in
  another tab while a dialog was open. Storage that filled at the launch and at a booking.
- Tablet widths, text at 150% and 200%, reduced motion and forced colors.

### For the owner to decide

**Once the notice of a failed save is dismissed, later failures are silent.** This needs just one
tab. With the storage full, make a visit and press "Dismiss". Order a repair and testify: neither is
saved, the page says nothing, and a reload takes all three moves back. The player was warned once,
but can't tell whether saving has begun again.

**The newspaper ignores what you disclosed.** In the ticket's case 6, the director sees all twelve
faults and discloses nine, and the headline is "Nobody could have known". On seed 2, with all ten
faults repaired and five of them disclosed, the story is "All mirrors were reported ready". The
record of hearings on the same page says otherwise. It may be meant as the agency's spin.

**Some display settings spoil parts of the page.**

- With forced colors on a light theme, the climb's mirror names are nearly white on white. The
  legends lose their colors, and only the chosen week has bars, though the numbers stay.
- With text at 150% on a screen 360 pixels wide, the desk and a hearing scroll sideways.
- In a zoomed picture, Tab goes to flaws that are outside the frame, and doesn't bring them in.
