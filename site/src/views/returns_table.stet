// Every return in a table, to sort, search and filter.
import fields
import extra/data_table
import ../forecaster
import ../game
import ../rules/fees
import ../rules/status { Timing }
import ../rules/tax_return { ReturnId }
import ./rush { RushMark }
import ./tile { ClientLink }
import ./tones
import ./words

// How a return ended the season. The late ones sort first.
table Outcome | label: Str {
  late        | "Late"
  extended    | "Extended"
  on_time     | "On time"
}

table outcome_of(timing: Timing) -> Outcome? {
  :due      => none
  :late     => :late
  :extended => :extended
  :filed(_) => :on_time
}

data Line {
  id: ReturnId,
  client: Text,
  // This is only here so that a search for "rushed" finds the return, whichever page it's on.
  mark: Text,
  kind: Text,
  stage: Text,
  missing: Int,
  waits_for: Text,
  hours_left: Int,
  fee: Int,
  chance: F64?,
  outcome: Outcome?,
}

Line is fields.Fields

fn line_for(id: ReturnId) -> Line {
  caseload = game.firm.caseload
  item = caseload.returns[id]
  now = status.of(game.firm, id)
  unfiled =
    item.needs.map(need => caseload.returns[need]).filter(business => not business.is_filed())
  Line {
    id,
    client: item.client,
    mark: if game.firm.rushed == id { "Rushed" } else { "" },
    kind: item.kind.label,
    stage: now.stage.label,
    missing: item.missing_count(),
    waits_for: words.list(unfiled.map(business => business.client)),
    hours_left: item.hours_left(),
    fee: fees.fee(item),
    chance: if now.timing == :due { forecaster.chance(id) } else { none },
    outcome: if game.firm.is_closed() { outcome_of(now.timing) } else { none },
  }
}

pub view ReturnsTable() {
  // Once the deadline has passed, what happened takes the place of its chance.
  live verdict = if game.firm.is_closed() {
    options = Outcome.all.map(it => data_table.FilterOption { value: it.name, label: it.label })
    data_table.column("outcome", "Outcome", options: options)
  } else {
    data_table.column("chance", "Chance", searchable: false)
  }

  live columns = [
    data_table.column("client", "Client", also_shows: ["mark"]),
    @verdict,
    data_table.column("kind", "Kind", filter: true),
    data_table.column("stage", "Stage", filter: true, cell_class: "wrap"),
    data_table.column("missing", "Missing", searchable: false),
    data_table.column("waits_for", "Waits for", cell_class: "wrap"),
    data_table.column("hours_left", "Hours left", searchable: false),
    data_table.column("fee", "Fee", searchable: false),
  ]
  live lines = List.filled_by(game.firm.caseload.returns.size, id => line_for(id))
  live table = data_table.table(@lines, line => "{line.id}", @columns, default_sort: @verdict.field)

  <data_table.DataTable table={@table} label="Returns" class="returns">
    view cell(line, field) {
      match field {
        "client" => {
          <ClientLink id={line.id}/>
          <RushMark id={line.id}/>
        }
        "chance" => if line.chance is some(share) {
          <b class="forecasted" data-tone={tones.of(line.id)}>{words.chance(share)}</b>
        }
        "outcome" => if line.outcome is some(outcome) {
          <b data-tone={tones.of(line.id)}>{outcome.label}</b>
        }
        "fee" => "{words.dollars(line.fee)}"
        else => "{@table.cell_text(line, field)}"
      }
    }
  </data_table.DataTable>
}
