import ./helpers { box, level_span }

test "resizing keeps the middle, and scales heights from the ground" {
  expect with_height(box(10, 14, 2, 8), 4) == box(10, 14, 1, 4)
  expect with_width(box(10, 14, 2, 8), 7) == box(8.5, 15.5, 2, 8)
}

test "any outline takes the height that's asked for" (outline: Outline, height: TreeHeight) {
  expect extent(with_height(outline, height)).top == height
}

test "a shift never squashes an outline" (outline: Outline, by: Along) {
  expect extent(shifted(outline, by)).width() == extent(outline).width()
}

test "the last edge splits too, and its new corner can be taken out again" {
  split = split_edge(box(10, 14, 2, 8), 3) else panic("there's room")
  expect split[4] == Corner { along: 10, height: 5 }
  expect without_corner(split, 4) == box(10, 14, 2, 8)
}

test "an outline keeps from 3 to 48 corners" {
  corner = Corner { along: 1, height: 1 }
  expect without_corner(List.filled(3, corner), 0) is none
  expect split_edge(List.filled(48, corner), 0) is none
}

test "a new tree goes in the widest gap between the poles" {
  expect roomiest_place([], level_span) == 30
  expect roomiest_place([box(48, 52, 1, 5), box(8, 12, 1, 5), box(190, 200, 1, 5)], level_span)
    == 30
  expect roomiest_place([box(18, 22, 1, 5)], level_span) == 40
}
