import test_tabs { BrowserTab, css, wait }
import ../rules/calendar { april }
import ../rules/moves { id_of, season_22, until }
import ../rules/season { Move }
import ../visits { labels_between, open_after, saved_text, tile }

with test_tabs

type Scene = paused | playing | rushed_file | other_file

fn set_scene(tab: BrowserTab, scene: Scene, moves: List<Move>) {
  tab.store(:local, "season", saved_text(moves, 22))
  tab.reload()
  wait(100ms)
  match scene {
    :paused => {}
    :playing => tab.press("p")
    :rushed_file => tab.press_in(css(tile(id_of("Orchard Realty", season_22))), "enter")
    :other_file => tab.press_in(css(tile(id_of("Juniper Bakery", season_22))), "enter")
  }

  wait(500ms)
}

// End day, Undo and a switch count every click, and New season draws another firm each time.
const counts_each_click: List<Text> = ["End day", "Undo", "Chase daily", "New season"]

// This finds the buttons on the page, so it also covers any that are added.
test "a double click on a button does just what one click does" {
  set_time_limit(5m)
  scene = each(Scene.all)
  moves = until(april(20)) + [
    Move.decide(:rush(id_of("Orchard Realty", season_22))),
    :decide(:replan(:book(:assistant, april(23)))),
  ]
  clients = season.replay(22, moves).office.caseload.returns.map(it => it.client)
  tab = open_after(moves, seed: 22)
  set_scene(tab, scene, moves)
  labels = labels_between(tab, '[', ']').filter(label => {
    is_usable = not label.ends_with(", disabled") and not label.ends_with(", on")
    is_usable and not counts_each_click.has(label) and not clients.any(it => label.starts_with(it))
  })

  expect labels.any(it => it is "Play" | "Pause" | "Rush" | "Stop rushing")
  for label in labels {
    outcomes = [false, true].map(is_double => {
      set_scene(tab, scene, moves)
      if is_double { tab.double_click(label) } else { tab.click(label) }
      (
        label,
        tab.stored(:local, "season"),
        tab.count(css("[aria-label=Pause]")),
        tab.count(css("dialog")),
      )
    })

    expect outcomes[0] == outcomes[1]
  }
}
