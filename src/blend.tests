import ./samples { blend_of }

test "a category counts by its weight, and not by its votes" {
  mixed = blend_of([(2, [0, 0, 0, 0, 3]), (1, [40, 0, 10, 0, 0])])
  expect mixed.votes() == 3 and mixed.average()?.rounded() == 3.8
  expect jam.ratings.map(rating => mixed.share(rating).rounded()) == [0.267, 0, 0.067, 0, 0.667]
}

test "one category with no votes leaves no average" {
  mixed = blend_of([(100, [0, 0, 0, 0, 3]), (1, [0, 0, 0, 0, 0])])
  expect mixed.votes() == 0 and mixed.average() is none
}
