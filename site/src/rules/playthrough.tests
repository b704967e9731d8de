import ./calendar { april, the_end }
import ./moves { id_of, until }

fn played(moves: [Move]) -> Playthrough {
  var saved = Playthrough(7)
  for move in moves { saved.play(move, 400) }
  saved
}

test "a season that was saved before is still read" {
  text = `{"seed":7,"moves":["end_day",{"decide":{"hire":"assistant"}}]}`
  expect json.decode<Playthrough>(text) == played([:end_day, :decide(:hire(:assistant))])
}

test "undo goes back to this morning, and no further" {
  yesterday: List<Move> = [:decide(:hire(:preparer)), :end_day]
  var saved = played(
    yesterday + [
      Move.decide(:remind(id_of("Juniper Bakery"))),
      :decide(:extend([id_of("Ironwood Builders")])),
    ]
  )
  expect saved.this_morning() == replay(7, yesterday).office
  expect saved.this_morning() != saved.current().office
  for _ in 0..3 { saved.undo() }
  expect saved == played(yesterday) and not saved.can_undo()
}

test "hindsight comes only at the end, and leaves out the owner's decisions" {
  var saved = played([Move.decide(:extend([id_of("Ironwood Builders")]))] + until(april(23)))
  expect saved.hindsight() is none
  saved.play(:end_day, 400)
  expect saved.hindsight()?.left_alone == played(until(the_end)).current().office
  expect saved.hindsight()?.opening == saved.restarted().current().office
}

test "the number of futures is saved as the opening day ends, and a replay forgets it" {
  var saved = Playthrough(7)
  saved.play(:decide(:remind(id_of("Juniper Bakery"))), 2000)
  saved.play(:end_day, 100)
  for _ in 0..24 { saved.play(:end_day, 2000) }
  expect json.decode<Playthrough>(json.encode(saved)).hindsight()?.opening_runs == 100
  expect saved.restarted() == Playthrough(7)
}

test "a rush is saved and undone like any decision, and a replay has none" {
  text = `{"seed":7,"moves":[{"decide":{"rush":0}},"end_day",{"decide":{"stop_rushing":0}}]}`
  var saved = json.decode<Playthrough>(text)
  juniper = id_of("Juniper Bakery")
  expect saved == played([:decide(:rush(juniper)), :end_day, :decide(:stop_rushing(juniper))])
  expect saved.current().office.rushed is none and saved.this_morning().rushed == juniper
  saved.undo()
  expect saved.current().office.rushed == juniper
    and saved.restarted().current().office.rushed is none
}
