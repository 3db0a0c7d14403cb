fn seats_with_print(circle: Circle) -> List<Int> {
  List.filled_by(circle.seats, seat => seat).filter(seat => circle.bring_up(seat) is not none)
}

test "a print is left when the lamp gutters, and moves a seat with each pass" {
  var circle = Circle(8, [7])
  expect seats_with_print(circle) == []
  circle.gutter()
  expect seats_with_print(circle) == [7]
  circle.pass(:sunwise)
  expect seats_with_print(circle) == [0]
  circle.pass(:widdershins)
  circle.pass(:widdershins)
  expect seats_with_print(circle) == [6] and circle.travel == -1
}

test "a print names whoever left it, even if they've changed seats since" {
  var circle = Circle(8, [2])
  circle.gutter()
  circle.pass(:sunwise)
  circle.change_seats(2, 6)
  circle.pass(:sunwise)
  expect circle.bring_up(4)?.suspect() == 2
  expect circle.sitters == [0, 1, 6, 3, 4, 5, 2, 7]

  circle.gutter()
  expect seats_with_print(circle) == [6]
}
