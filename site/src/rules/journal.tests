import ./calendar { the_end }
import ./moves { Step, id_of, moves_for, until }
import ./season { Season, replay }

// This reads only the journal, and so checks the rules without trusting the caseload's own record.
// It gives the returns that stand filed at the end.
fn audit(season: Season) -> Set<ReturnId> {
  returns = season.office.caseload.returns
  var arrivals = List.filled(returns.size, 0), filed = Set<ReturnId>()
  for day in 0..season.office.today {
    for entry in season.journal.filter(entry => entry.day == day) {
      match entry.event {
        :arrived(id, _) => arrivals[id] += 1
        :corrected(id, _, _) => unfile(edit filed, id, season)
        :filed(id) => {
          expect arrivals[id] == returns[id].documents.size and not filed.has(id)
          expect returns[id].needs.all(need => filed.has(need))
          _ = filed.add(id)
        }
        else => {}
      }
    }

    expect season.filed_by_morning[day + 1] == filed.size
  }

  filed
}

fn unfile(edit filed: Set<ReturnId>, source: ReturnId, season: Season) {
  _ = filed.swap_remove(source)
  for id, item in season.office.caseload.returns {
    if item.needs.has(source) { unfile(edit filed, id, season) }
  }
}

test "whatever the owner does, the journal shows that the rules were kept" (
  seed: u32,
  steps: List<Step>,
) {
  season = replay(seed, steps.flat_map(moves_for) + until(the_end))
  expect season.office.is_closed()
  filed = audit(season)
  for id, item in season.office.caseload.returns { expect item.is_filed() == filed.has(id) }
}

test "the journal names the owners who were extended with a business" {
  var season = Season(1)
  ids = ["Northside Tile", "Keiko Abbott", "Rosa Farah", "Milo Yoon"].map(it => id_of(it, season))
  season.play(:decide(:extend([ids[0]])))
  expect season.journal.last()?.event == :extended(ids)
}
