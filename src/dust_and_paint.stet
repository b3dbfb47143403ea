// Proves that dust and wet paint are kept apart, going by how the layers are described now.
//
// That rests on two facts: each booking has the right mess, and no paint is wet while dusty work is
// booked. Both hold of a new room, and Room's claims say that each of its methods keeps them.
part of schedule

spec fn Room.knows_its_messes(self) -> Bool {
  every booking in @bookings {
    @surfaces.get(booking.surface) is some(surface)
      and surface.makes_mess(booking.task, booking.mess)
      and booking.task.step is not :inspect(_)
  }
}

spec fn Room.has_wet_layer_of_paint(self, at: Moment) -> Bool {
  any _, surface in @surfaces {
    any layer in surface.layers { layer.is_wet_paint(at) }
  }
}

spec fn Room.is_paint_safe(self, at: Moment) -> Bool {
  not (@has_wet_layer_of_paint(at) and any booking in @bookings { booking.mess is :dusty })
}

spec fn Room.keeps_paint_safe(self, before: Room, at: Moment) -> Bool {
  if before.knows_its_messes() and before.is_paint_safe(at) { @is_paint_safe(at) }
}

// Whether work with this mess is on offer or accepted, whatever the job or booking says of itself.
spec fn Room.has_scheduled(self, mess: Mess, jobs: [Job]) -> Bool {
  (any job in jobs {
    job.status is :ready
      and @surfaces.get(job.surface) is some(surface)
      and surface.makes_mess(job.task, mess)
  })
    or any booking in @bookings {
      @surfaces.get(booking.surface) is some(surface) and surface.makes_mess(booking.task, mess)
    }
}

pub proof fn dust_never_meets_wet_paint(room: Room, now: Moment) {
  require room.knows_its_messes(), room.is_paint_safe(now)
  claim if room.has_scheduled(:dusty, room.jobs(now)) {
    not room.has_scheduled(:wet_paint, room.jobs(now)) and every _, surface in room.surfaces {
      every layer in surface.layers { not layer.is_wet_paint(now) }
    }
  }
}
