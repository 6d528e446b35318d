# All Mirrors Reported Ready

A short game in which you direct a space telescope. Eighteen teams report to you through three
layers of managers, and bad news improves at every layer.

Book a launch date. Then, each week, read the memos, visit one workshop, have a word with two
managers, and repair what you know of. You report upward too, to a committee that pays for good
news. After the launch, the first picture shows every fault that you missed, and any line of any
memo unfolds into the engineer's note that began it. The game is saved in the browser after every
move.

    stet run --watch       # serves it at http://127.0.0.1:8080
    stet prove             # proves the claims
    stet test              # runs the tests, some of them in Chromium
    stet test --scripts    # also checks pixels and display settings, which needs Python 3
    stet release           # writes the site to site/dist

It's written in Stet, whose pages are experimental. It needs Node 22.15 or later, and has only been
tried in Chromium. It has one known limit: in a zoomed picture, Tab can reach a flaw that's outside
the frame.

## When a save fails

- **The notice.** Each change that can't be saved brings up "Your changes couldn't be saved on this
  device.", even if that was dismissed before. The tab plays on. The notice goes by itself once a
  save works, and that save holds all of the unsaved moves.
- **Another tab's save wins.** A tab with unsaved moves takes it up as soon as it hears of it, or at
  its next move if it was frozen. It says "The game has changed in another tab, so your unsaved
  moves were dropped." until that's dismissed, even if the other tab made the same moves. Any open
  file or hearing closes, and a move or a yes that was chosen in the dropped game isn't made.
- **The higher best score is kept,** and is saved at once. A telescope counts toward it when it's
  put away, so a launch that's dropped before then doesn't.
- **A save that's erased or can't be read** isn't another tab's save, and drops nothing.

## Hearings

- **When.** In weeks 3, 6 and 9, "End the week" opens a hearing, after any question about a missed
  visit. The week ends when you press "Testify", and closing the hearing changes nothing. The week
  of the launch has none, going by the date as it stands.
- **What's listed.** Each mirror that you've seen faulty, or that any memo so far has stamped Minor
  or worse, unless it's back from repair. Hints don't count. You disclose each one or pass it as
  ready. One that you passed is offered again, and one that you disclosed stays disclosed.
- **Money.** If you pass every listed mirror, or none is listed, the committee grants $4M. Otherwise
  there's no grant, and it cuts $3M for each newly disclosed mirror. It takes no more than the
  reserve holds, and nothing is owed.
- **Fear.** Each time that you pass a mirror, its three managers remember it, and their fear rises
  by 2, stopping at 10. That shapes the next Monday's papers, and isn't one of the week's two words.
  Disclosing moves nobody's fear.
- **Cover-ups.** A flaw in the picture is a cover-up if you passed its mirror and never disclosed
  it. Each costs 12 months of observing, down to 0, and the headline is "The director knew". A
  mirror that's repaired in time costs nothing.
- **The inquiry** lists every hearing. In a hearing's week, a mirror that it listed unfolds from
  what you told the committee.
- **A save from before hearings** keeps its numbers. The weeks that it has ended had no hearing, and
  those still to come are held.

## The forecast

- **What it says.** After its warnings, the launch question names any cover-ups that launching now
  would make, and their cost. Then it gives the sharpness, months and galaxies to expect at best.
  It goes by the game as it is each time that it's opened, and "Hold" changes nothing.
- **How it's worked out.** By the rules of the score, as if the mirrors in the question's two lists
  were the only flawed ones. The months go by the reserve as it stands and by those cover-ups, down
  to 0.
- **A fault that you've seen** counts as it really is, since it grows by 4 a week until its repair
  is ordered.
- **A fault that you haven't seen** counts as the latest memo that admitted it had it, plus 4 for
  each week since. If you've paid for its repair, it counts as the mildest fault with that bill.
  It never goes by its real severity, which the desk mustn't give away, so it can be too hopeful.

## The newspaper

It goes by the sharpness, apart from these.

- **A cover-up comes first,** as "The director knew".
- **Below 45% sharpness,** the headline is "The committee was told" if any flaw in the picture was
  disclosed. The story names just those mirrors.
- **A perfect star after any disclosure** keeps its headline, and its story is that the director
  reported trouble, and had it fixed.

## The rules, which are proved

These are proved of the game's rules. What the page shows of them is only tested, and
[Where the proofs stop](#where-the-proofs-stop) has the other gaps that they share.

### Managers

- **Each manager softens a report by its severity and their own fear.** A fault comes out milder at
  every level, until it's left out. More fear never lets more through. Of two faults that are passed
  on, the worse loses at least as much, and a much worse one loses more. Nobody invents a fault or
  changes its kind, and three fearless managers always admit one.
- **Only a manager's own memories move their fear.** They remember each word that you had with them,
  each time that you passed one of their mirrors at a hearing, and nothing else. Blame raises fear,
  and so does praise for anything but bad news. Praise for bad news lowers it, and so does forgiving
  bad news or a hidden fault. Fear stays between 0 and 10.
- **You have two words a week at most, with different managers.** Each is recorded with that
  manager's fear before and after it, and changes nobody else. Before the launch week, blaming one
  who was caught or sent bad news adds $3M to your reserve. No other word moves any money.
- **Only a manager who hid a fault is caught.** When this week's visit finds a fault, each of that
  mirror's managers is judged by their own report for the week. They're caught if they were told of
  it, even by a hint, and stamped it Ready. If the memo stamped it Ready, at least one is caught.
  Nobody remembers hiding a fault unless the archive shows that they did.
- **A manager who isn't caught gets credit for their bad news.** That's the fault that you found, if
  they stamped it Minor or worse, and any other mirror of theirs that this week's memo stamps so.
  Each is named once, in order.

### Visits, repairs and money

- **A visit shows the true state of that mirror,** and there's one a week. Earlier visits stay as
  they were, and a mirror's file is given the latest.
- **A fault costs more each week** until its repair is ordered. You pay once, for the fault as it
  really is, which is never less than the estimate.
- **A delay is advised only if the repair needs one and you can buy it,** and then it always is.
  That goes by today's reserve, and by the week that the mirror is expected back. For a fault that
  you haven't seen, the offer takes that week from the memo, so it can be too early.
- **The reserve is never overdrawn, and always adds up.** It's the budget, less the booking, delays,
  repairs and the committee's cuts, plus its grants and what blame brought in.

### The committee

- **A hearing is due in weeks 3, 6 and 9, unless that's the launch week.** You can't end such a week
  without it, though a save from before hearings, or one edited by hand, can.
- **It lists just the faults that you know of:** each mirror that was seen faulty or stamped Minor
  or worse and isn't back from repair, once and in order. The visit or memo that a line cites really
  found or admitted that fault.
- **Testifying does just what was worked out beforehand.** The grant, the cut and each fear follow
  the rules under Hearings, and the next memos are written with those fears. Once a mirror is
  disclosed, it can't be passed or cost you another cut.
- **You're charged for each cover-up once,** at 12 months, down to 0. A cover-up is a flaw whose
  mirror you passed and never disclosed. Its fault had always been seen, or admitted by a memo, by
  the week that you passed it.

### The launch

- **The launch warns of every flaw that you knew of, and no other mirror.** Those are the mirrors
  that will fly flawed, and were ever seen faulty or stamped Minor or worse by a memo. One list has
  those that you saw, paid to repair or can read of in this week's memo, and another has the rest.
- **The launch never beats the forecast.** Its cover-ups and months are exactly as forecast. Its
  sharpness and galaxies are the same if you've seen every flaw, and otherwise can be far worse.
- **The forecast counts every mirror that you're warned of.** A fault that you've seen counts in
  full, and any other as at least a Minor one. Its exact size from a memo or a bill is only tested.
- **Every flaw matches one recorded, unrepaired fault,** in its mirror, kind and severity, and every
  such fault is a flaw exactly once. A mirror whose receipt promised it back by the launch has none.
  Every fault has a worried note in the archive, and unfolds from the week of its last one.
- **The score follows from your flaws, reserve and cover-ups.** A worse picture, a smaller reserve
  or another cover-up never scores more.
- **The newspaper agrees with the record of hearings.** It never says "Nobody could have known" if
  a flaw was disclosed, and a perfect star's story says that all were reported ready only if every
  hearing was told so. The three headlines under The newspaper come just when it says. The rest of
  the wording, and joining the mirrors' names, are only tested.

### Hidden faults

- **The desk gives no hidden fault away.** Take two telescopes with different faults, but the same
  managers, moves, receipts, memos and findings on visits. Before the launch, the rules give both
  the same map, margin notes, agenda, estimates, managers' files, hearings, warnings and forecast.
- **No move or refusal gives away a fault that this week's memo hides,** except by what a visit
  finds, a new memo says or the launch shows. If the memo admits a fault, trying to repair it does
  tell you its real bill.
- **What you're told of a manager** (good news, bad news or caught) depends only on this week's
  memos, this week's visit and the reports on the mirror that you visited.

### The record and the save

- **The record isn't rewritten.** A fault's record changes only when its repair is ordered. Each
  week's reports start from the real faults of that Monday, and never change. Only a delay moves the
  launch date, and after the launch no move changes anything.
- **Replaying the saved moves gives the game that you played.** A move is added only if the rules
  allow it, and the game hasn't changed since you chose it. Otherwise the game stays as it was. No
  list of moves can crash the replay, and any that the rules refuse are counted as left out.
- **No button launches, pays for a delay or puts a game away until a question has had a yes.** This
  one is about the page, and rests on Stet's experimental model of one. What the question says, and
  that booking a rocket leaves a game in progress alone, are only tested.

### Where the proofs stop

- They cover what the rules give the page, and not what it draws or says, such as the picture, the
  launch question or the notice of moves left out.
- They don't cover the way from a button to its rule. That a press makes the right move, and that
  the move reaches the mirror or manager that you chose, is only tested.
- They don't show that your game gets saved. Its JSON, the browser's storage and other tabs are only
  tested. So is that dropping unsaved moves, which asks nothing, leaves the saved game as it is.
- They don't check most amounts: the budget, the prices of weeks and repairs, how long a repair
  takes, how much is softened and how far a word moves fear. They do check the committee's sums,
  what blame brings in, the fear from a pass and the score's formula.
- The proofs about hidden faults, in rules/project/secrecy.stet, cover a list of things that the page may
  ask the rules. package.stet lets it ask only those. Nothing checks that an addition to the list
  has a proof, and the list doesn't cover public fields, such as the reserve.
- They rule out a crash in replaying a game and in ordering a repair, but not everywhere. Other
  indexes and sums are checked as the page runs, where the compiler couldn't show them safe.

## What's only tested

- That the picture draws its list. Over randomly drawn games, each flaw's place, shape and size is
  compared with the record, and no other flaw may be drawn. In Chromium, a flaw in each of the 18
  mirrors is measured where it lands.
- That a flaw can be seen. A script reads the pixels of one telescope's settled picture, which has
  all six kinds of flaw. Its 12 flawed mirrors' places have to be lit, and the other six dark.
- That large text fits a phone. A script sets the browser's text to 150% on a screen 360 pixels
  wide, and opens each screen, file and question on one telescope. Nothing may stick out, and all
  text outside the drawings has to be enlarged. The inquiry's charts scroll in their own frames.
- That forced colors hide nothing. On a light and a dark theme, a script reads the pixels of the
  drawings' text, the bars, the legends' marks, the gauges and the fear meters. Each has to stand
  out, and a legend's marks have to match its chart and differ from each other.
- That the page shows the visit and the unfolding that the rules give it, over many telescopes. The
  memos, the charts and the fault record are read back from one, whose numbers were worked out
  separately.
- That the views give no hidden fault away. Two pairs of telescopes with different faults have to
  show the same words on the desk, in every file, in every question and in Help. The desk, Help and
  one mirror's file have to have the same classes and styles too. So does one pair's hearing,
  whichever choice is made. The other pair's forecasts have to agree about a fault that only a memo
  admitted, though it's really worse in one.
- That the page shows a hearing as the rules give it: its lines, its money, its fears, the chair's
  answer, the timeline, the inquiry's list, the extra fold and the headline. Those are read back
  from one telescope. That a line names the latest visit and memo is only tested too. Random games'
  hearings are also compared with a notebook that's kept apart from the rules.
- That closing a hearing changes nothing, and that an old save keeps its numbers.
- The wording, and the sizes that the proofs take from the code. What's said of every manager in
  every week is compared with the archive's stamps, over randomly drawn games.
- That every button and question hands the rules the game that the player saw, and that no screen
  carries anything over when another tab changes telescopes.
- That the launch question warns of the mirrors that it's given, once each, and gives the all-clear
  only if there are none. It's compared with the archive and the picture, over randomly drawn games.
- That the question gives the forecast and its cover-ups as the rules have them, afresh each time,
  and that "Hold" changes nothing. One with 13 cover-ups, the most that there can be, has to fit a
  phone either way up. Random games' forecasts are also compared with the director's notebook.
- That no button, line of talk or Help promises money that isn't docked.
- That the offer and the receipt for a repair show the right advice about a delay.
- That every change is saved or the page says that it isn't, and that unsaved moves never replace
  another tab's save. Random changes, dismissals, reloads, full storage and another tab's saves,
  heard or missed, are compared with a model. A browser has no lock on its storage, so if two tabs
  save within a few milliseconds, one save can still be lost.
- Dealing out the faults, saving and reloading, damaged saves, full storage, the best score, double
  clicks, and fitting a phone.
- That the game teaches its lesson. Over 20 telescopes, a director who listens scores more on
  average than one who blames, flatters, says nothing or never visits. All of them disclose what
  they know.

The animations and the ordinary colors have only been looked at, in still pictures.

## Decisions where the brief is silent

- Engineers always write the truth. Only the ten managers soften it, and they report a repair as it
  is, since you signed for it.
- A telescope has 10 to 13 faults, at most one to a mirror, and none appears after week 8.
- You can repair a fault that you've seen, or that this week's memo admits. It takes one to three
  weeks, and a mirror that isn't back by the launch flies with its fault. The page suggests a delay
  only if there's a date late enough and the reserve can pay for it. For a fault that you haven't
  seen, that goes by the memo's estimate until the repair is ordered.
- The launch question recalls a fault that a memo admitted and a later one took back, though that
  doesn't let you repair it. A hint under a Ready stamp isn't recalled.
- A refusal may name the real bill, since the memo has admitted that fault.
- A repair from a memo isn't confirmed at its real price. The offer warns of that, and the surprise
  is the cost of not visiting.
- A visit to a mirror whose repair has been ordered, even earlier that week, finds it in repair and
  catches nobody. Ordering the repair after the visit changes nobody's occasion.
- A save is its moves, and is replayed by today's rules. A move that they refuse is passed over,
  such as a repair from a memo that no longer admits the fault. A notice above the desk or the
  inquiry counts those moves, until it's dismissed or that telescope is put away. They stay in the
  save, so it's shown again each time the page is opened.
- A save that can't be read gives a fresh start, and the first screen says so until a rocket is
  booked. If only its game is damaged, the best score is kept. A tab that was already playing goes
  on with the game that it has.
- Tabs share one game. A move, or a yes to one, does nothing if another tab has changed the game
  since it was offered, and the page says so. Booking a rocket joins a game that another tab has
  started meanwhile, and a yes to starting over puts away only the telescope that was asked about.
- The launch is in weeks 8 to 16. It can be put off at a price, but not brought forward.
- Blame is tempting because it returns $3M, if the manager has a fault to answer for. It docks
  nothing in the week of the launch, going by the date as it stands when the word is had, and a later
  delay doesn't dock it afterward. Fear moves as in any other week.
- A hearing's line gives the latest visit that found the fault and the latest memo that admitted it,
  and says if its repair is due back after the launch. Its choices start afresh each time that it's
  opened. An open hearing follows another tab's moves, and closes if that tab ends the week.
- The chair's answer lies on the desk for the week after a hearing, so "Testify" is the last press.
  She knows only what she's told, and thanks you alike for a true all-clear and a false one.
- A mirror that was already disclosed is stamped Disclosed at each later hearing that lists it, and
  the inquiry names it apart from the new ones. Testimony has no severity.
- Testifying is a move of its own, which ends the week. A saved week that was ended the plain way
  had no hearing, which is how an old save keeps its numbers. A saved testimony that passes a mirror
  that isn't on offer is left out whole. A page from before hearings can't read a save that has one.
- The score is sharpness squared, times the months of observing that your reserve and your
  cover-ups leave.

## The code

It's all in site/src. rules/ has the game and its claims, with no page in it, and words/ composes
what everyone says. drawings/ has the SVG, screens/ and parts/ have the views, and session.stet
saves the moves. The styles for widths under 20rem are for phones with large text.

The page uses Stet's look, icons, dialogs, toasts, data table and zoomable frame. Three parts that
might have fitted were left out. The unfolding isn't a diff_view, since each level rewrites the
sentence and doesn't edit it. The managers aren't a tree_view, since the memos show all of them at
once. The archive's weeks aren't tabs, since they're the bars of a chart. The notices about an old
or damaged save are the look's alerts and not toasts, since a toast that stayed would cover buttons.
The chair's answer isn't one for the same reason. The notice of a failed save is one, since it has
to show over a dialog. A hearing's lines aren't a data table, since they're a form.
