import ./card { Recording }

test "a recording is numbered, in folders that are named for their ranges" {
  recordings = List.filled_by(4, index => {
    name = ["d.mp3", "c.mp3", "b.mp3", "a.mp3"][index]
    Recording { name, path: "{index}__{name}", route: [index] }
  })

  expect to_routes(Contents { recordings }, [[0, 0, 0], [0, 0, 1], [0, 1], [1]]) == [
    Move { from: "0__d.mp3", to: "001-003/001-002/001__d.mp3" },
    Move { from: "1__c.mp3", to: "001-003/001-002/002__c.mp3" },
    Move { from: "2__b.mp3", to: "001-003/003__b.mp3" },
    Move { from: "3__a.mp3", to: "004__a.mp3" },
  ]
}

test "a folder keeps its title only if it holds the same recordings" {
  recordings: List<Recording> = [
    Recording { name: "a.mp3", path: "Cupones/a.mp3", route: [0, 0] },
    Recording { name: "b.mp3", path: "Cupones/b.mp3", route: [0, 1] },
    Recording { name: "c.mp3", path: "Rascas/c.mp3", route: [1, 0] },
    Recording { name: "d.mp3", path: "Rascas/d.mp3", route: [1, 1] },
  ]
  planned = to_routes(Contents { recordings }, [[0, 0, 0], [0, 0, 1], [0, 1], [1]])
  expect planned.map(move => move.to) == [
    "001-003/001-002__Cupones/001__a.mp3",
    "001-003/001-002__Cupones/002__b.mp3",
    "001-003/003__c.mp3",
    "004__d.mp3",
  ]
}

test "a folder and the only folder in it each keep their own title" {
  recordings: List<Recording> = [
    Recording { name: "a.mp3", path: "Cupones/Enero/a.mp3", route: [0, 0, 0] },
    Recording { name: "b.mp3", path: "Cupones/Enero/b.mp3", route: [0, 0, 1] },
  ]
  planned = to_routes(Contents { recordings }, [[0, 0, 0], [0, 0, 1]])
  expect planned[0].to == "001-002__Cupones/001-002__Enero/001__a.mp3"
}

test "a title that only looks like a range is kept" {
  title = each("2026-2027", "22-12", "100-200__euros")
  recordings: List<Recording> = [Recording { name: "a.mp3", path: "{title}/a.mp3", route: [0, 0] }]
  expect to_routes(Contents { recordings }, [[0, 0]])[0].to == "001-001__{title}/001__a.mp3"
}
