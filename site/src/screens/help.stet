// How to play, and the way to resign.
import ../parts/folder { Folder }
import ../rules/fault { last_polishing_week }
import ../rules/hearing { cut_for_a_disclosure, grant_for_good_news }
import ../rules/mind { fear_of_a_pass }
import ../rules/picture { months_for_a_cover_up }
import ../session
import ../words/terms { money }
import ./briefing { Duties }

pub view Help(on.close) {
  <Folder
    class="help"
    title="How to direct"
    subtitle="All Mirrors Reported Ready"
    on.close={on.close()}
  >
    <Duties/>
    <p>
      "Managers do more of whatever you praise them for, so thank them for bad news. Forgive those you catch hiding a fault. Blame for a fault wins back a little money, except in the week of the launch, and they don't forget it."
    </p>
    <p>
      "A gavel on the timeline marks a hearing, which the week of the launch never has. It lists the faults that you know of, and you disclose each or pass it as ready. Report every mirror ready, and the committee grants {money(grant_for_good_news)}. Otherwise it cuts {money(cut_for_a_disclosure)} for each new disclosure."
    </p>
    <p>
      "A mirror's three managers see you pass it, and their fear rises by {fear_of_a_pass}. If you never disclose it and it flies with its flaw, that's a cover-up, which costs {months_for_a_cover_up} months of observing."
    </p>
    <p>
      "New faults can appear until week {last_polishing_week}, in the weeks that are underlined. Your score is the galaxies that the telescope finds, which needs a sharp picture above all, and some reserve left to run it."
    </p>
    <button class="danger resign" on.click={ask_to_resign()}>"Resign and start over"</button>
  </Folder>
}

action ask_to_resign() {
  skip if running

  detail = "This project will be lost, and you'll start on a new telescope."
  question = "Resign as director?"
  seen = await session.ask(question, detail, accept: "Resign", is_destructive: true) else return
  session.leave(seen)
}
