test "added recordings are new, and withdrawn ones follow the rest" {
  [a, b, c] = List.filled_by(3, index => Recording {
    name: "{index}.mp3",
    path: "",
    route: [index],
  }) else panic("there are three")

  items = [
    Item { name: "x.mp3", present: none, source: "new/x.mp3" },
    Item { name: a.name, present: a },
    Item { name: c.name, present: c, source: "new/2.mp3" },
  ]
  expect changes_table(items, [b], [[0], [1], [2]]) == """
    recording,presses,buttons,old buttons
    x.mp3,1,enter,new
    0.mp3,2,"next, enter",enter
    2.mp3,3,"next 2 times, enter",
    1.mp3,,withdrawn,"next, enter"

    """
}
