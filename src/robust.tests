expect median([4.0]) == 4.0
expect median([9.0, 1.0, 2.0]) == 2.0
expect median([9.0, 1.0, 4.0, 2.0]) == 3.0
expect median([F64.max_value(), F64.max_value()]) == F64.max_value()

expect scores([1.0, 3.0, 5.0, 7.0, 105.0]) == [-2.0, -1.0, 0.0, 1.0, 50.0]
expect scores([7.0, 7.0, 7.0, 9.0, 1.0]) == [0.0, 0.0, 0.0, 1.0, -3.0]
expect scores([7.0, 7.0]) == [0.0, 0.0]
expect scores([0.0, 0.5, F64.max_value()]) == [-1.0, 0.0, max_score]

expect centered_ranks([30.0, 10.0, 20.0]) == [1.0, -1.0, 0.0]
expect centered_ranks([5.0, 9.0, 5.0, 1.0]) == [0.0, 1.5, 0.0, -1.5]
