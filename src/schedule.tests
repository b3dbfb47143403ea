import ./helpers { wall_layers }

test "a room has at most 100 surfaces" {
  var room = Room("Kitchen")
  for i in 0..100 { room.add_surface("{i}", "wall {i}", wall_layers()) }
  expect room.add_surface("more", "one more", wall_layers()) fails :too_many_surfaces
}
