fn on_table(turns: Turns) -> Pose {
  Pose { x: 1000, y: 2000, z: 700, turns }.compose(Pose { x: 30, y: 4, z: 5, turns: 3 })
}

test "a child swings counterclockwise around its parent" {
  expect on_table(0) == Pose { x: 1030, y: 2004, z: 705, turns: 3 }
  expect on_table(1) == Pose { x: 996, y: 2030, z: 705, turns: 0 }
  expect on_table(2) == Pose { x: 970, y: 1996, z: 705, turns: 1 }
  expect on_table(3) == Pose { x: 1004, y: 1970, z: 705, turns: 2 }
}

data Small { x: i16, y: i16, z: i16, turns: Turns }

fn Small.pose(self) -> Pose { Pose { x: @x, y: @y, z: @z, turns: @turns } }

test "nested poses can be combined from either end" (room: Small, desk: Small, lamp: Small) {
  expect room.pose().compose(desk.pose()).compose(lamp.pose())
    == room.pose().compose(desk.pose().compose(lamp.pose()))
}
