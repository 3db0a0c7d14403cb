expect Player.all.map(player => player.seat(8)) == [0, 4]
expect neighbour_seats(8) == [1, 2, 3, 5, 6, 7]

test "the seats join up in a ring" {
  expect next_seat(2, :sunwise, 8) == 3 and next_seat(7, :sunwise, 8) == 0
  expect next_seat(2, :widdershins, 8) == 1 and next_seat(0, :widdershins, 8) == 7
}

test "counting back undoes the passes, whichever way they went" {
  expect count_back(4, [], 8) == 4
  expect count_back(0, [:sunwise, :sunwise, :sunwise], 8) == 5
  expect count_back(4, [:sunwise, :widdershins, :widdershins, :widdershins], 8) == 6
  expect count_back(4, List.filled(9, Way.sunwise), 8) == 3
}
