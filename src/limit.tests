// The numbers that are let in, if all but the absent numbers would walk.
fn numbers_in(roles: [Role], limit: Places, absent: [Int] = []) -> List<Int> {
  is_in = let_in(roles, List.filled_by(roles.size, i => not absent.has(i + 1)), limit)
  List.filled_by(roles.size, i => i + 1).filter(number => is_in[number - 1])
}

fn child_of(number: Int) -> Role { :child(number - 1) }

test "the lowest numbers are let in" {
  roles = List.filled(4, Role.adult)
  expect numbers_in(roles, 1) == [1]
  expect numbers_in(roles, 3) == [1, 2, 3]
  expect numbers_in(roles, each(4, 5, Int.max_value())) == [1, 2, 3, 4]
  expect numbers_in([], 1).is_empty()
}

test "someone who wouldn't walk takes no place" {
  expect numbers_in(List.filled(5, Role.adult), 2, absent: [1, 3]) == [2, 4]
}

test "a child who is junior to their guardian goes by their own number" {
  roles: List<Role> = [:adult, :adult, child_of(1), :adult]
  expect numbers_in(roles, 2) == [1, 2]
  expect numbers_in(roles, 3) == [1, 2, 3]
}

test "children who are senior to their guardian come just after them, by number" {
  roles: List<Role> = [child_of(4), :adult, child_of(4), :adult, :adult]
  expect numbers_in(roles, 1) == [2]
  expect numbers_in(roles, 2) == [2, 4]
  expect numbers_in(roles, 3) == [1, 2, 4]
  expect numbers_in(roles, 4) == [1, 2, 3, 4]
}
