stet 56 sha384:658c0ceddce032c2ec93ad0d6c2df790ca35b82e3f3ce2910de0543e517042ed50e513aa28f6096ac7d51be6bb79e9c1

// The sites that the page may load from or send to. It checks each address against this as it runs (stet doc NEEDS, Pages).
limits site
  may connect to self

  // The page may ask a project just these. Each is proved in rules/project/secrecy.stet to give no
  // hidden fault away, apart from the debrief, which is proved to be none until the launch.
  only site/src/rules/game may use site/src/rules/project.stet except site/src/rules/project.Project.admitted_by, site/src/rules/project.Project.awaiting_repair, site/src/rules/project.Project.belief, site/src/rules/project.Project.caught_over, site/src/rules/project.Project.debrief, site/src/rules/project.Project.docket, site/src/rules/project.Project.forecast, site/src/rules/project.Project.has_seen_fault, site/src/rules/project.Project.hearing_if, site/src/rules/project.Project.hearing_is_due, site/src/rules/project.Project.inbox, site/src/rules/project.Project.last_admission, site/src/rules/project.Project.last_sighting, site/src/rules/project.Project.last_visit_to, site/src/rules/project.Project.memo, site/src/rules/project.Project.mind, site/src/rules/project.Project.occasion, site/src/rules/project.Project.order_for, site/src/rules/project.Project.retracted_faults, site/src/rules/project.Project.standing_faults, site/src/rules/project.Project.this_weeks_visit, site/src/rules/project.Project.this_weeks_words, site/src/rules/project.Project.would_dock

  // Nor may it ask by way of the game, or work the faults out again from the seed.
  only site/src/rules/game may use site/src/rules/game.stet except site/src/rules/game.Game.play, site/src/rules/game.Game.replay, site/src/rules/game.Game.replay_and_count
  only site/src/rules/project may use site/src/rules/fault.draw_faults

ui site/
