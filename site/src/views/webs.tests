import ../rules/season { Season }

test "every return is on the map once, and every tie is a link" {
  caseload = Season(7).office.caseload
  webs = of(caseload)
  placed = webs.flat_map(web => web.spots.map(spot => spot.id)) + loners(caseload)
  expect placed.sorted() == caseload.ids_where(_ => true)
  expect webs.sum(web => web.links.size) == caseload.returns.sum(item => item.needs.size)
  expect webs.map(web => web.rows) == [5, 5, 4, 3, 3, 2]
}

test "two businesses that share an owner are in one web" {
  web = of(Season(7).office.caseload)[1]
  expect web.spots.map(spot => "{spot.id}@{spot.row.to_fixed(0)}").join(" ")
    == "2@1 3@3 13@0 14@1 15@2 16@3 17@4"
}
