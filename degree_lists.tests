import ./helpers { Role, every_degree_list, every_list }

test find_obstacle {
  []                 => none
  [0]                => none
  [2, 2, 2]          => none
  [1]                => :out_of_range(0)
  [1, -1]            => :out_of_range(1)
  [1, 1, 1]          => :odd_total
  [1, 3, 1, 3]       => :too_few_partners(3)
  [4, 4, 4, 2, 1, 1] => :too_few_partners(4)
}

test "huge counts don't overflow" {
  expect find_obstacle([Int.max_value(), Int.max_value(), 2]) == :out_of_range(0)
  expect find_obstacle([0, Int.min_value()]) == :out_of_range(1)
}

test "a small list has an obstacle exactly when no network has it" {
  size = each(0..=6)
  possible = every_degree_list(List.filled(size, Role.person), [])
  for degrees in every_list(size) {
    expect (find_obstacle(degrees) is none) == possible.has(degrees)
  }
}
