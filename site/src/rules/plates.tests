test "the elder gets both left plates, and the younger both right ones" {
  father = Plates { left: :blank, right: :blue }
  mother = Plates { left: :pink, right: :blank }
  expect inherit(father, mother, :elder) == Plates { left: :blank, right: :pink }
  expect inherit(father, mother, :younger) == Plates { left: :blue, right: :blank }
}

test "it takes both inks to print the Nose" {
  expect Plates { left: :pink, right: :blue }.print_the_nose()
  expect not Plates { left: :blue, right: :blank }.print_the_nose()
  expect not Plates { left: :pink, right: :pink }.print_the_nose()
}
