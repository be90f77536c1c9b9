import ./card { Contents, Recording }

test "a recording gets its place, in folders that are named for their ranges" {
  recordings = List.filled_by(4, index => {
    name = ["d.mp3", "c.mp3", "b.mp3", "a.mp3"][index]
    Recording { name, path: "{index}__{name}", route: [index] }
  })

  expect to_routes(Lineup.new(Contents { recordings }), [[0, 0, 0], [0, 0, 1], [0, 1], [1]]) == [
    Move { from: "0__d.mp3", to: "001-003/001-002/001__d.mp3" },
    Move { from: "1__c.mp3", to: "001-003/001-002/002__c.mp3" },
    Move { from: "2__b.mp3", to: "001-003/003__b.mp3" },
    Move { from: "3__a.mp3", to: "004__a.mp3" },
  ]
}
