import ./samples { phone, tablet }

test "one step of the chart is about the same, and two are a change" {
  expect change_between(30, tablet, 37, tablet)
    == SizeChange { trend: :about_the_same, percent: 123 }
  expect change_between(30, tablet, 24, tablet)
    == SizeChange { trend: :about_the_same, percent: 80 }
  expect change_between(30, tablet, 47, tablet) == SizeChange { trend: :needs_larger, percent: 156 }
  expect change_between(30, tablet, 19, tablet)
    == SizeChange { trend: :manages_smaller, percent: 63 }
}

test "sizes are compared by how large they look, and not by their pixels" {
  expect change_between(30, tablet, 27, phone)
    == SizeChange { trend: :about_the_same, percent: 100 }
  closer = Screen { ..tablet, distance_mm: 200 }
  expect change_between(30, tablet, 30, closer) == SizeChange { trend: :needs_larger, percent: 200 }
}

test "a trend begins at just 40%, in either direction" {
  expect change_between(1000, tablet, 1399, tablet).trend == :about_the_same
  expect change_between(1000, tablet, 1400, tablet).trend == :needs_larger
  expect change_between(1399, tablet, 1000, tablet).trend == :about_the_same
  expect change_between(1400, tablet, 1000, tablet).trend == :manages_smaller
}
