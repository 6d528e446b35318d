# All Mirrors Reported Ready

This is a short browser game about how bad news improves on its way up. You direct a space
telescope, whose eighteen mirror teams report to you through three layers of managers. How you treat
those managers decides how much they hide. After the launch, the first picture shows every fault
that's left, and any cheerful memo unfolds into the engineer's note that began it.

## Start it and play

You need Stet, and Node 22.15 or later. Run this in the project's folder, and open
http://127.0.0.1:8080.

    stet run --watch

Book a launch date. Then, each week, read the memos, visit a workshop, have a word with your
managers and repair what you can. You report upward too, to a committee that pays for good news.
Your score is the number of galaxies that the telescope finds.

### An example

Telescopes are dealt at random, so this example opens its own. It replaces any saved game and best
score, so use a private window if you have those. Paste this into the browser's console on the page.

    localStorage.setItem("all-mirrors", '{"game":{"seed":7,"booked_week":10}}'); location.reload()

1. It's week 1, you have $150M, and every mirror is stamped Ready. Pick C2, which is "On track, with
   its paperwork in order."
2. Press "Visit the workshop". You find "Wrong curve, severity 35", and catch Ingrid and Conrad
   passing it as ready.
3. Forgive them both. Her fear falls from 5 to 2, and his from 7 to 4.
4. Press "Order the repair", which costs $8M, and close the file.
5. Press "End the week" until week 10, with "End it anyway" and "Testify" whenever they're offered.
   The memos start to admit faults, but leave those alone.
6. Press "Launch", and then "Go". The picture has 11 flaws, and you find 1,805 galaxies.
7. Pick the flaw at the very top, which is B1's, and press "Unfold" three times. The note at the
   bottom begins "The scratch runs from edge to edge."

## The rules

### Dates and money

- You book the launch for a week from 8 to 16. You can put it off as far as week 16, but you can't
  bring it forward.
- Your reserve starts at $190M, less $4M for each week that you book. Repairs, the committee's cuts
  and delays, at $7M a week, come out of it. Grants and blame add to it. It's never overdrawn.

### Faults, visits and repairs

- A telescope has 10 to 13 faults, at most one to a mirror, and none appears after week 8. A fault's
  severity grows by 4 a week, and its bill grows with it, until its repair is ordered.
- You have one visit a week, which shows that mirror as it really is. A mirror's file recalls your
  latest visit.
- A memo *admits* a fault by stamping it Minor or worse, and a hint under a Ready stamp doesn't
  count. You *know of* a fault once you've seen it or any memo has admitted it.
- You can repair a fault that you've seen, or that this week's memo admits. That takes one to three
  weeks, and a mirror that isn't back by the launch flies with its fault.
- You pay once, for the fault as it really is. If you haven't seen it, the offer goes by the memo,
  and warns that it may cost more and take longer. You aren't asked again at the real price, which
  is never lower. If you can't afford that price, the refusal names it.
- The page advises a delay just when the mirror would be late, a date is late enough, and your
  reserve can pay for it. That goes by the offer until the repair is ordered.

### Managers

- Engineers write the truth. Each of the ten managers softens a fault by its severity and their own
  fear, until it's left out. More fear never lets more through. Of two faults that are passed on,
  the worse loses at least as much, and a much worse one loses more.
- Nobody invents a fault, changes its kind or hides a repair, and three fearless managers always
  admit a fault.
- You have two words a week at most, with different managers. A manager remembers each, and nobody
  else is affected. Blame raises their fear, and so does praise for anything but bad news. Praise
  for bad news lowers it, and so does forgiving bad news or a hidden fault. Fear stays between 0 and
  10, and only words and hearings move it.
- When this week's visit finds a fault, that mirror's managers are judged by their own reports. One
  is *caught* if they were told of it, even by a hint, and stamped it Ready. A visit catches nobody
  if the repair was already ordered, and ordering it afterward changes nobody's standing.
- A manager who isn't caught gets credit for their *bad news*. That's the fault that you found, if
  they stamped it Minor or worse, and any other of theirs that this week's memo admits. Each is
  named once, in the memos' order.
- Blaming a manager who was caught or sent bad news brings in $3M, except in the week of the launch.
  That goes by the date as it stands when you speak. No other word moves any money.

### Hearings

- In weeks 3, 6 and 9, unless the launch is then set for that week, "End the week" opens a hearing.
  Any question about a missed visit comes first. "Testify" ends the week, and closing the hearing
  changes nothing and forgets your choices.
- It lists each fault that you know of, in the memos' order, unless the mirror is back from repair.
  A line cites the latest visit that found the fault and the latest memo that admitted it, and says
  if its repair is due back after the launch.
- You disclose each mirror or pass it as ready. One that you passed is offered again, and one that
  you disclosed stays disclosed.
- If you pass every listed mirror, or none is listed, the committee grants $4M. Otherwise it cuts
  $3M for each newly disclosed mirror. It takes no more than the reserve holds, and nothing is owed.
- Each time that you pass a mirror, its three managers remember it, and their fear rises by 2. That
  shapes the next Monday's memos, and isn't one of your two words. Disclosing moves nobody's fear.
- The chair's answer lies on your desk for the next week. She thanks you alike for a true all-clear
  and a false one.

### The launch

- The launch question warns of each fault that you know of and that will fly. One list has those
  that you saw, paid to repair or can read of in this week's memo. Another has those that the memos
  have taken back.
- It then names the cover-ups that launching would make, with their cost. It forecasts your
  sharpness, months and galaxies as if the mirrors in its two lists were the only flawed ones. It's
  worked out afresh each time, and "Hold" changes nothing.
- In the forecast, a fault that you've seen counts in full. Any other counts as the latest memo that
  admitted it had it, plus 4 for each week since, or as the mildest fault with its bill if you've
  paid one. So the forecast can be far too hopeful.
- Each unrepaired fault is one flaw in the picture, with that fault's mirror, kind and severity. A
  flaw is a *cover-up* if you passed its mirror at a hearing and never disclosed it.
- A sharpness of 100% finds 100 galaxies in each month of observing, and that falls with the square
  of the sharpness. You have 60 months, and one more for each $2M in reserve, less 12 for each
  cover-up, down to 0.

### The inquiry

- The newspaper's headline goes by the sharpness, and changes at 45%, 65%, 85% and 100%. But any
  cover-up makes it "The director knew". Failing that, below 45% it's "The committee was told" if
  any flaw was disclosed, and the story names just those mirrors. After any disclosure, a perfect
  star's story is that you reported trouble and had it fixed.
- Any line of any memo unfolds into its note, and a flaw opens at its team's last worried one. In a
  hearing's week, a listed mirror unfolds from what you told the committee, which is a stamp with no
  severity. A mirror that was already disclosed is stamped Disclosed again.
- The inquiry lists every hearing, and names the new disclosures apart from the earlier ones.

### Saving

- The game is saved in the browser after every move, as a list of moves. A telescope counts toward
  your best score when it's put away. The page asks before it launches, pays for a delay or puts a
  telescope away.
- A save is replayed by today's rules, and a move that they refuse is left out whole. A notice
  counts such moves until it's dismissed or the telescope is put away. They stay in the save, so the
  notice comes back each time that the page is opened.
- A saved week that was ended without testimony had no hearing. So a save from before hearings keeps
  its numbers, and has just the hearings that are still to come.
- A save that can't be read gives a fresh start, and the first screen says so until you book a
  rocket. If only its game is damaged, the best score is kept. A tab that was already playing goes
  on with its game, and an erased or unreadable save drops none of its unsaved moves.
- Each change that can't be saved brings up a notice, even if that was dismissed before, and the tab
  plays on. The notice goes once a save works, and that save holds all of the unsaved moves.
- Tabs share one game. A move, or a yes to one, does nothing if another tab has changed the game
  since it was offered, and the page says so. Booking a rocket joins a game that another tab has
  started, and starting over puts away only the telescope that was asked about. An open hearing
  follows another tab's moves, and closes if that tab ends the week.
- Another tab's save wins over unsaved moves, even if it made the same ones. They're dropped as soon
  as the tab hears of it, or at its next move if it was frozen, and a notice says so until it's
  dismissed. Any open file or hearing closes, and nothing that was chosen in the dropped game is
  done. The higher best score is kept, and is saved at once.

## What's proved

`stet prove` proves these of the game's rules, for every telescope and every list of moves.

- The rules under "Dates and money" and "Managers" hold, apart from some amounts that are named
  below. If a visit finds a fault that the memo stamped Ready, somebody is caught, and nobody
  remembers hiding a fault unless they did.
- So do the rules for visits, a fault's growth, which repairs you can order, their bills and the
  advice to delay.
- A hearing is due, lists mirrors and moves money and fear as its rules say, and testifying does
  just what was worked out beforehand. The visit or memo that a line cites really found or admitted
  that fault. Only an old or edited save can skip a hearing.
- The launch's two lists, the flaws, the cover-ups and the score follow their rules. Nobody is
  charged twice for a mirror, or for one whose fault they didn't know of when they passed it. A
  worse picture, a smaller reserve or another cover-up never scores more.
- The launch never beats the forecast. Its cover-ups and months are exactly as forecast, and so is
  the rest if you've seen every flaw. The forecast counts a seen fault in full, and any other that
  it warns of as at least a Minor one.
- Every fault has a worried note to unfold. The newspaper's three special cases come just when the
  rules say, and it never says "Nobody could have known" of a picture with a disclosed flaw.
- The desk gives no hidden fault away. Two telescopes with the same managers, moves, receipts, memos
  and findings get the same answers from the rules until the launch, whatever their faults. No move
  or refusal gives away a fault that this week's memo hides, except by what a visit finds, a new
  memo says or the launch shows. What you're told of a manager depends only on this week's memos,
  this week's visit and the reports on the mirror that you visited.
- The record isn't rewritten. Each week's reports start from the real faults of that Monday, and no
  report or visit ever changes. A fault's record changes only when its repair is ordered, and after
  the launch no move changes anything.
- Replaying the saved moves gives the game that you played. A move is added only if the rules allow
  it and the game is the one that it was chosen in. No list of moves can crash the replay, and every
  move that it leaves out is counted.
- Nothing launches, pays for a delay or puts a telescope away without a yes. This one is about the
  page, and rests on Stet's experimental model of one.

The proofs stop short in three ways.

- They don't check most amounts, such as the budget, the prices, the range of dates, a repair's
  length, how much is softened and how far a word moves fear. They do check the committee's sums,
  what blame brings in, the fear from a pass and the score's formula.
- Those about hidden faults cover a list of things that the page may ask the rules, and package.stet
  lets it ask only those. Nothing checks that an addition to the list has a proof, and the list
  doesn't cover public fields, such as the reserve.
- They rule out a crash in replaying a game and in ordering a repair, but not everywhere. Other
  indexes and sums are checked as the page runs, where the compiler couldn't show them safe.

## What's only tested

`stet test` runs the tests, some of them in Chromium. `stet test --scripts` also checks pixels and
display settings, and needs Python 3.

- All that the page draws and says is only tested, and so is that each button makes the right move
  in the game that the player saw. Most tests read back one telescope, whose numbers were worked out
  separately, and one follows the example above. The picture, visits, unfoldings, what's said of
  managers and the launch's warnings are also compared with the record, over many telescopes.
- Dealing out the faults is only tested. So are the headlines that go by sharpness alone, that a
  hearing cites the latest visit and memo, and the size that the forecast gives an unseen fault.
  Random games' hearings and forecasts are compared with a notebook that's kept apart from the
  rules.
- Two pairs of telescopes with different faults have to show the same words on the desk and in every
  file and question, and the same styles in several of those.
- The browser's storage, other tabs, damaged and old saves and the best score are only tested.
  Random changes, reloads, full storage and another tab's saves are compared with a model.
- Double clicks and fitting a phone are tested in Chromium. Scripts check that one telescope's flaws
  all light the picture, that every screen fits 360 pixels with text at 150%, and that forced colors
  hide nothing on a light or a dark theme.
- Over 20 telescopes, a director who listens has to score more on average than one who blames,
  flatters, says nothing or never visits.

The animations and the ordinary colors have only been looked at, in still pictures.

## Known limits

- Stet's pages are experimental, and this one has only been tried in Chromium.
- In a zoomed picture, Tab can reach a flaw that's outside the frame.
- "Pass as ready" overflows its box on a screen 320 pixels wide, or 480 with large text. At 320 with
  large text, a few other boxes overflow too, such as a hearing's title.
- A browser has no lock on its storage, so if two tabs save within a few milliseconds, one save can
  be lost.
- A copy of the page from before hearings can't read a save that has one.

## The code

The code is in site/src, and `stet release` writes the site to site/dist. rules/ has the game and
its claims, with no page in it. Start at rules/project.stet, whose parts in rules/project/ each have
one job. words/ composes what everyone says, drawings/ has the SVG, and screens/ and parts/ have the
views. session.stet makes the moves and asks the questions, and save.stet keeps the save.

A test lies beside its file or is named for its subject, and helpers.tests has what they share. A
spec function or a test's model may look like a copy of the code that it checks, and has to stay
apart from it. The styles for widths under 20rem are for phones with large text.

The page uses Stet's look, icons, dialogs, toasts, data table and zoomable frame, but not everywhere
that a part might have fitted.

- The unfolding isn't a diff_view, since each level rewrites the sentence and doesn't edit it.
- The managers aren't a tree_view, since the memos show all of them at once.
- The archive's weeks aren't tabs, since they're the bars of a chart.
- A hearing's lines aren't a data table, since they're a form.
- The chair's answer and the notices about an old or damaged save aren't toasts, since a toast that
  stayed would cover buttons. Those about unsaved moves are, since they have to show over a dialog.
