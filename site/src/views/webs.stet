// Lays out the map. A web is a set of returns that are tied together by who owns what. Its
// businesses go in one column, and their owners in another.
import ../rules/caseload { Caseload }
import ../rules/tax_return { ReturnId }

pub data Spot { key id: ReturnId, row: F64, is_business: Bool }
pub data Link { from: Spot, to: Spot }
pub data Web { key first: ReturnId, spots: List<Spot>, links: List<Link>, rows: Int }

// Gives each return the lowest id in its web.
fn web_ids(caseload: Caseload) -> List<ReturnId> {
  var webs = List.filled_by(caseload.returns.size, id => ReturnId(id))
  for id, item in caseload.returns {
    for need in item.needs {
      (kept, merged) = (min(webs[id], webs[need]), max(webs[id], webs[need]))
      webs = webs.map(web => if web == merged { kept } else { web })
    }
  }

  webs
}

// A business sits level with the middle of its owners.
fn place_business(caseload: Caseload, id: ReturnId, people: [Spot]) -> Spot {
  rows = people.filter(spot => caseload.returns[spot.id].needs.has(id)).map(spot => spot.row)
  Spot { id, row: rows.sum() / F64(max(rows.size, 1)), is_business: true }
}

fn lay_out(caseload: Caseload, members: [ReturnId]) -> Web {
  owners = members.filter(id => not caseload.returns[id].is_business())
  people =
    List.filled_by(owners.size, row => Spot { id: owners[row], row: F64(row), is_business: false })
  businesses = members.filter(id => caseload.returns[id].is_business())
  spots = businesses.map(id => place_business(caseload, id, people)) + people

  var links = List<Link>()
  for to in spots {
    for from in spots {
      if caseload.returns[to.id].needs.has(from.id) { links.push(Link { from, to }) }
    }
  }

  Web { first: members[0], spots, links, rows: max(people.size, 1) }
}

// There's a web for each group that has a business in it.
pub fn of(caseload: Caseload) -> List<Web> {
  webs = web_ids(caseload)
  firsts = caseload.ids_where(id => webs[id] == id and caseload.returns[id].is_business())
  firsts.map(first => lay_out(caseload, caseload.ids_where(id => webs[id] == first)))
}

// These are the people who are in no web.
pub fn loners(caseload: Caseload) -> List<ReturnId> {
  caseload.ids_where(
    id => not caseload.returns[id].is_business() and caseload.returns[id].needs.is_empty()
  )
}
