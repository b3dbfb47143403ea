import ./helpers { wall_layers }

test "a room has at most 100 surfaces" {
  var room = Room("Kitchen")
  for i in 0..100 { room.add_surface("{i}", "wall {i}", wall_layers()) }
  expect room.add_surface("more", "one more", wall_layers()) fails :too_many_surfaces
}

test "a room has at most 500 open defects" {
  var room = Room("Kitchen")
  for id in ["north", "east"] { room.add_surface(id, id, wall_layers()) }
  for i in 0..500 { room.log_defect("north", "{i}", 0) }
  expect room.log_defect("east", "more", 0) fails :too_many_defects
}
