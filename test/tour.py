"""A tour of every screen, file and question, on telescope 7."""
MIRRORS = [ring + bay for bay in "123456" for ring in "abc"]
MANAGERS = ["conrad", "ingrid", "desmond", "nkechi", "tomas", "suki", "pilar", "rafiq", "walt", "odile"]


def weeks(*turns):
    """Each turn is a week's moves, and those of every week but the last are ended."""
    moves = []
    for week, turn in enumerate(turns, 1):
        moves += turn
        if week < len(turns):
            moves.append({"testify": ["c2"]} if week in (3, 6, 9) else "end_week")
    return moves


def screens(tab):
    """Shows each screen in turn, and gives its name."""
    tab.open_save({"game": "damaged", "best_score": 12_725})
    yield "briefing"

    week_3 = [[{"visit": "c2"}], [], [{"visit": "b1"}]]
    tab.open_game(weeks(*week_3))
    yield "desk"
    for name, buttons in [
        ("file", ["#line-b1"]),
        ("words", ["Order the repair", "Blame Conrad"]),
        ("hearing", ["Close", "End the week"]),
        ("passing", ["#pass-c2"]),
        ("minutes", ["Testify"]),
        ("unvisited", ["#line-c2"]),
        ("no-visit", ["Close", "End the week"]),
        ("delay", ["Cancel", "Delay"]),
        ("help", ["Cancel", "Help"]),
        ("resigning", ["Resign and start over"]),
    ]:
        tab.click(*buttons)
        yield name

    tab.open_game(weeks(*week_3, [], [], [], [], []))
    tab.click("Launch")
    yield "launch"
    tab.click("Go")
    yield "liftoff"
    tab.click("Skip to first light")
    yield "inquiry"

    # This has the longest timeline, every stamp, a move that's left out, and a failed save.
    busy = [[{"visit": mirror}, {"react": ["conrad", "forgive"]}] for mirror in ["c2", "c4", "b1", "c1", "a2"]]
    busy += [[{"order_repair": "b1"}, "launch"], [], [], [{"order_repair": "c1"}, {"visit": "c5"}]]
    tab.open_game(weeks(*busy), booked_week=16)
    for mirror in MIRRORS:
        tab.click(f"#line-{mirror}")
        yield f"file-{mirror}"
        tab.click("Close")
    for manager in MANAGERS:
        tab.click(f"#person-{manager}")
        yield f"manager-{manager}"
        tab.click("Close")
    tab.run("Storage.prototype.setItem = () => { throw new DOMException('', 'QuotaExceededError') }")
    tab.click("End the week", "#pass-c2")
    yield "long-hearing"
    tab.click("Testify")
    yield "failed-save"

    tab.open_game(weeks(*busy, *[[]] * 7) + ["launch"], booked_week=16)
    yield "long-inquiry"
    for week, mirror in [(9, "c2"), (9, "c4"), (16, "c2")]:
        tab.click(f"#week-{week}", f"#line-{mirror}", *["Unfold"] * (4 if week == 9 else 3))
        yield f"unfolding-{mirror}-{week}"
        tab.click("Close")
    tab.click("Build a new telescope")
    yield "starting-again"
