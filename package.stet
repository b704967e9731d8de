stet 56 sha384:658c0ceddce032c2ec93ad0d6c2df790ca35b82e3f3ce2910de0543e517042ed50e513aa28f6096ac7d51be6bb79e9c1

// The sites that the page may load from or send to. It checks each address against this as it runs (stet doc NEEDS, Pages).
limits site
  may connect to self

  // The forecast can't make or replay a season, and so can't work out its hidden future.
  only site/src/game may use site/src/rules/playthrough.stet
  only site/src/rules/playthrough may use site/src/rules/season.stet except site/src/rules/season.Season.true_habits
  only site/src/rules/season may use site/src/rules/roster.stet
  only site/src/rules/season, site/src/forecast/forecast may use site/src/rules/future.draw

  // The forecast's code can't see the page's season, and only the controls and Play can change it.
  only site/src/app, site/src/views/, site/src/autoplay, site/src/forecaster, site/src/spotlight may use site/src/game.stet
  only site/src/views/, site/src/autoplay may use site/src/game.decide, site/src/game.undo, site/src/game.start, site/src/game.restart

  // A forecast can take seconds, so no view may run one. The forecaster runs them in a worker.
  only site/src/forecaster, site/src/forecast/ may use site/src/forecast/forecast.of, site/src/forecast/forecast.play_out, site/src/forecast/unblocking.stet
  only site/src/forecaster, site/src/rules/season may use site/src/forecast/outlook.stet
  only site/src/forecaster may use site/src/forecast/comparison.stet

  // No control can end a day without the question that April 16 calls for.
  only site/src/views/end_of_day, site/src/autoplay may use site/src/game.end_day

  // Every question is asked by the code that refuses a yes once another tab has changed the season.
  only site/src/views/questions may use widgets/dialog.confirm

  // A control catches up with other tabs in just one way, beside the advice on when to.
  only site/src/views/other_tabs may use site/src/game.read_again

  // Days pass only in the code that's proved to follow Future.next_morning.
  only site/src/rules/future, site/src/rules/season, site/src/forecast/forecast may use site/src/rules/office.Office.work_day

ui site/
