// Invents a firm's clients. Who owns what is the same in every season, and the rest is drawn.
import random
import ./caseload { Caseload }
import ./habits { Habit }
import ./tax_return { Document, Kind, Paper, ReturnId, TaxReturn }

const business_names: List<Text> = [
  "Alder Mill", "Bright Dental", "Copper Kettle", "Dunmore Farms", "Eastgate Motors",
  "Fern & Flint", "Granite Vets", "Harbor Brewing", "Ironwood Builders", "Juniper Bakery",
  "Kestrel Print", "Lantern Books", "Maple Row Cafe", "Northside Tile", "Orchard Realty",
  "Pike Surveying",
]

const first_names: List<Text> = [
  "Ada", "Ben", "Cora", "Dev", "Elena", "Femi", "Greta", "Hugo", "Imani", "Jonas", "Keiko", "Luis",
  "Mara", "Nils", "Olga", "Priya", "Quinn", "Rosa", "Sam", "Tariq", "Uma", "Vera", "Wes", "Xena",
  "Yusuf", "Zoe", "Anton", "Bea", "Carl", "Dina", "Emil", "Faye", "Gus", "Hana", "Ivan", "June",
  "Kofi", "Lena", "Milo", "Nora",
]

const last_names: List<Text> = [
  "Abbott", "Baptiste", "Chen", "Duarte", "Eriksen", "Farah", "Gallo", "Haddad", "Ito", "Jansen",
  "Kowal", "Lindt", "Moreau", "Novak", "Okafor", "Patel", "Quill", "Reyes", "Sato", "Tan", "Ulrich",
  "Vance", "Walsh", "Yoon", "Zeller", "Amari", "Brandt", "Cruz", "Doyle", "Ellis", "Frost", "Gupta",
  "Holt", "Ibarra", "Joshi", "Kerr", "Lowe", "Mbeki", "Nash", "Ortiz",
]

const business_papers: List<Paper> = [:books, :bank, :payroll, :assets, :inventory]

const personal_papers: List<Paper> = [
  :wages, :brokerage, :mortgage, :donations, :childcare, :rental,
]

// A group of clients of one kind, who all need the same business returns.
data Group { kind: Kind, count: Int, needs: List<ReturnId> = [] }

const groups: List<Group> = [
  // These are the businesses, with ids from 0 to 7. The second is a partner in the first.
  Group { kind: :partnership, count: 1 },
  Group { kind: :partnership, count: 1, needs: [0] },
  Group { kind: :partnership, count: 4 },
  Group { kind: :corporation, count: 2 },
  // These are their owners, and then those who own no business.
  Group { kind: :personal, count: 2, needs: [0] },
  Group { kind: :personal, count: 3, needs: [1] },
  Group { kind: :personal, count: 2, needs: [2] },
  Group { kind: :personal, count: 1, needs: [2, 3] },
  Group { kind: :personal, count: 2, needs: [3] },
  Group { kind: :personal, count: 4, needs: [4] },
  Group { kind: :personal, count: 3, needs: [5] },
  Group { kind: :personal, count: 3, needs: [6] },
  Group { kind: :personal, count: 2, needs: [7] },
  Group { kind: :personal, count: 18 },
]

const last_year_odds = [0.3, 0.35, 0.22, 0.13]

pub fn draw(edit rng: random.Rng) -> Caseload {
  var businesses = rng.sample(business_names, business_names.size)
  var people = draw_people(edit rng)
  var caseload = Caseload()
  for group in groups {
    for _ in 0..group.count {
      name = if group.kind == :personal { people.pop() } else { businesses.pop() }
      _ = caseload.add(draw_return(name else panic("there are too few names"), group, edit rng))
    }
  }

  caseload
}

fn draw_people(edit rng: random.Rng) -> List<Text> {
  firsts = rng.sample(first_names, first_names.size)
  lasts = rng.sample(last_names, last_names.size)
  List.filled_by(firsts.size, i => "{firsts[i]} {lasts[i]}")
}

fn draw_return(client: Str, group: Group, edit rng: random.Rng) -> TaxReturn {
  is_business = group.kind != :personal
  papers = if is_business {
    rng.sample(business_papers, rng.between(3, 4))
  } else {
    rng.sample(personal_papers, rng.between(2, 3))
  }

  TaxReturn {
    client,
    kind: group.kind,
    last_year: Habit.all[rng.weighted(last_year_odds) else panic("the odds are all zero")],
    documents: papers.map(paper => Document { paper }),
    needs: group.needs,
    prep_hours: if is_business { rng.between(10, 16) } else { rng.between(3, 7) },
    review_hours: if is_business { rng.between(4, 5) } else { rng.between(1, 3) },
  }
}
