import questions { plan }
import ./model
import ./samples { Shape, written }

test "a tree has a branch for each outcome, and twins share a leaf" {
  problem = written([1, 1, 1, 1, 1], [("color", 1, "rgrbr"), ("size", 1, "sslss")]).problem()
  expect "{plan(problem).tree}" == """
    color
      r -> size
        s -> a or e
        l -> c
      g -> b
      b -> d
    """
}

test "nothing is asked if no answer would help" {
  expect plan(written([1], [("color", 1, "r")]).problem()).tree == :leaf(["a"])
  expect plan(written([1, 1], []).problem()).tree == :leaf(["a", "b"])
  expect plan(written([1, 1], [("color", 0, "rr")]).problem()).tree == :leaf(["a", "b"])
}

test "every tree keeps the spec's rules" (shape: Shape) {
  sample = shape.sample()
  model.expect_sound(sample, plan(sample.problem()).tree, model.everyone(sample))
}
