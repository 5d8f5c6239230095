import ./helpers { whole }

test "a root is exact if it's whole, and is otherwise rounded up" {
  cube = Cubic { cubed: whole(1) }
  expect cube.solve(whole(1)) == whole(1)
  expect cube.solve(whole(27)) == whole(3)
  expect cube.solve(whole(28)) == whole(4)
  expect Cubic { squared: whole(1), linear: whole(3) }.solve(whole(40)) == whole(5)
  expect Cubic { linear: whole(100) }.solve(whole(1)) == whole(1)
}

test "a root can be larger than any Int" {
  root = whole(10).pow(30)
  expect Cubic { cubed: whole(1) }.solve(root.pow(3)) == root
  expect Cubic { cubed: whole(1) }.solve(root.pow(3).add_int(1)) == root.add_int(1)
}
