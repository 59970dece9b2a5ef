import test_tabs { css, open_tab }

with test_tabs

test "the five explanations are equally wide, and are all in one row or all in one column" {
  tab = open_tab("/")
  for (width, is_row) in [(1920, true), (1280, true), (1120, true), (1100, false), (390, false)] {
    tab.resize(width, 800)
    boxes = List.filled_by(5, i => tab.bounding_box(css(".method section:nth-child({i + 1})")))
    expect boxes.all(box => (box.width - boxes[0].width).abs() < 1.0)
    expect boxes.all(box => if is_row { box.y == boxes[0].y } else { box.x == boxes[0].x })
  }
}
