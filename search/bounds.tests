expect [1, 2, 3, 4, 5].map(leaves => least_depth(leaves, 2)) == [0, 1, 2, 2, 3]
expect least_depth(9, 3) == 2 and least_depth(10, 3) == 3

expect least_weighted_depth([7], each(2, 3)) == 0
expect least_weighted_depth([5, 9, 12, 13, 16, 45], 2) == 224
expect least_weighted_depth([1, 2, 3, 4], 3) == 13
expect least_weighted_depth([1, 2, 3, 4], 9) == 10
