import ../problem { Candidate, UncertainTest }

// The groups are a with d, then b and then c. The columns are in the order given.
fn sample() -> Matrix {
  problem = Problem.uncertain(
    [
      Candidate { name: "a" },
      Candidate { name: "b", weight: 3 },
      Candidate { name: "c", weight: 4 },
      Candidate { name: "d" },
    ],
    [
      UncertainTest {
        name: "noise",
        outcomes: [["hum", "buzz"], ["hum"], ["hum"], ["buzz", "hum"]],
      },
      UncertainTest { name: "smell", outcomes: [["no"], ["no"], ["yes"], ["no"]] },
    ],
  )

  Matrix.new(problem, :average)
}

test "candidates are one group if their lists only differ in order" {
  matrix = sample()
  expect matrix.groups_of([0, 3]) == [0]
  expect matrix.weights == [4, 6, 8] and matrix.is_sure == [false, true, true]
}

test "an answer shares out a group's weight, and its test can't be asked again" {
  matrix = sample()
  root = Node { groups: [0, 1, 2], asked: [] }
  hum = matrix.after(root, 0, [0, 1, 2])
  expect hum.groups.map(group => matrix.weight_at(hum, group)) == [2, 6, 8]
  tests = matrix.all_tests()
  expect not matrix.is_leaf(hum, tests) and matrix.is_leaf(matrix.after(hum, 1, [0, 1]), tests)
  expect not matrix.is_leaf(matrix.after(root, 1, [0, 1]), tests)
}

test "a node forgets a test that's sure for the groups that are left" {
  matrix = sample()
  hum = Node { groups: [0, 1, 2], asked: [0] }
  expect matrix.after(hum, 1, [2]) == Node { groups: [2], asked: [] }
}
