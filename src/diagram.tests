import ./models { card }

fn sides(cam: Cam) -> List<Text> { ends(cam).map(end => end.side_text()) }

test "a negative number is worded by its other side, and zero isn't" {
  expect sides(each(card(28, 72, 78, 30), card(0, 0, 0, 0)))
    == ["before top", "after bottom", "before bottom", "after top"]
  expect sides(card(-0.1, -45, -1, -19))
    == ["after top", "before bottom", "after bottom", "before top"]
}
