// Correcting a surface's description, and backdating that to what has already been applied.
part of sequence

// What a correction does to a surface's list of layers, going by their names.
type LayerChange =
  | kept      // They're all there and in order, and any new ones are beneath them.
  | renamed   // There are as many, and each new name stands where a dropped one stood.
  | replaced  // It's any other list, in which no new name can be a layer that has been applied.
  | unclear   // A new name may or may not stand for a dropped layer that has been applied.

fn Surface.change_to(self, specs: LayerSpecs) -> LayerChange {
  claim @is_changed_as(result, specs)

  had = @layers.map(layer => names.key(layer.spec.name))
  sent = specs.map(spec => names.key(spec.name))
  prove every depth, spec in specs { had.has(sent[depth]) == @has_layer_named(spec.name) }
  prove every depth, layer in @layers { sent.has(had[depth]) == is_listed(layer, specs) }

  if sent.size >= had.size and every depth, name in had { sent[depth] == name } { return :kept }
  if sent.size == had.size
      and every depth, name in sent { had.has(name) or not sent.has(had[depth]) } {
    return :renamed
  }

  brings_in = sent.any(name => not had.has(name))
  drops_applied = any depth, layer in @layers {
    layer.applied_at is not none and not sent.has(had[depth])
  }

  if brings_in and drops_applied { :unclear } else { :replaced }
}

pub type LayersRefusal = in_use | unclear

// Until its work is done and dry, the layers that it has must stay in place.
pub fn Surface.correct(edit self, name: Name, specs: LayerSpecs, now: Moment) {
  claim if succeeds { @is_described_as(specs) } else { identical(self, old self) }
  claim if (old self).is_kept_by(specs) {
    succeeds
      and @dries_no_sooner_than(old self)
      and @dries_from_same_times_as(old self, none)
      and @only_adds_sound_layers_to(old self)
  } else if succeeds {
    not (old self).has_work_left()
      and (every layer in old @layers { not layer.is_wet(now) })
      and @keeps_own_times_of(old self, none)
  }

  // So no job of a new layer gets the id of an old one, even one that was never done.
  claim every depth, layer in @layers {
    if succeeds and (depth >= old @layers.size or not (old self).is_kept_by(specs)) {
      every was in old @layers {
        layer.times_opened > was.times_opened and layer.times_restored > was.times_restored
      }
    }
  }

  change = @change_to(specs)
  is_in_use = @has_work_left() or now < @dry_at()
  if is_in_use and change is not :kept { fail LayersRefusal.in_use }

  last_round = @layers.map(layer => max(layer.times_opened, layer.times_restored)).max()
    else panic("a surface has a layer")
  new = specs.map(spec => Layer {
    spec,
    times_opened: last_round + 1,
    times_restored: last_round + 1,
  })

  corrected = match change {
    :kept => List.filled_by(new.size, depth => match @layers.get(depth) {
      some(was) => Layer { ..was, spec: specs[depth] }
      none => new[depth]
    })
    :renamed => List.filled_by(new.size, depth => {
      was_at = @depth_of(specs[depth].name) else depth
      Layer { ..new[depth], applied_at: @layers[was_at].applied_at }
    })
    :replaced => new.map(layer => match @depth_of(layer.spec.name) {
      some(was_at) => Layer { ..layer, applied_at: @layers[was_at].applied_at }
      none => layer
    })
    :unclear => fail LayersRefusal.unclear
  }

  @name = name
  @was_applied = @may_have_been_applied()  // The new layers may no longer show it.
  @layers = corrected
}

// Counts each layer as having had its present description when it was last applied, which can't
// have been after `now`, whatever a wrong clock said.
pub fn Surface.backdate(edit self, now: Moment) {
  claim @is_backdated() and @dries_in_time_from(now) and @dries_from_same_times_as(old self, now)
  claim @defects == old @defects and @layers.size == old @layers.size
  claim every depth, was in old @layers {
    Layer { applied_at, dry_at, paint_dry_at, .. } = @layers[depth]
    @layers[depth] == Layer { ..was, applied_at, dry_at, paint_dry_at }
  }

  // It makes no paint wet.
  claim every at: Moment {
    if at >= now and (old self).has_dry_paint(now) {
      every layer in @layers { not layer.is_wet_paint(at) }
    }
  }

  for edit layer in @layers {
    drying_time = 1m * layer.spec.dry_minutes
    layer.applied_at = layer.applied_at.map(then => min(then, now))
    layer.dry_at = match layer.applied_at {
      some(then) => then + drying_time
      none => min(layer.dry_at, now + drying_time)
    }

    layer.paint_dry_at = if layer.spec.fitting is :wet_paint { layer.dry_at } else { none }
  }
}

// ---- The terms that the claims use. None of this is built into the program. ----

// What `correct` relies on of each kind of change.
spec fn Surface.is_changed_as(self, change: LayerChange, specs: [LayerSpec]) -> Bool {
  (change is :kept) == @is_kept_by(specs) and match change {
    :renamed => specs.size == @layers.size and every depth, spec in specs {
      @has_layer_named(spec.name) or not is_listed(@layers[depth], specs)
    }
    :replaced => (every spec in specs { @has_layer_named(spec.name) })
      or every layer in @layers { layer.applied_at is none or is_listed(layer, specs) }
    :kept | :unclear => true
  }
}

spec fn Surface.has_layer_named(self, name: Str) -> Bool {
  any layer in @layers { names.same(layer.spec.name, name) }
}

spec fn is_listed(layer: Layer, specs: [LayerSpec]) -> Bool {
  any spec in specs { names.same(spec.name, layer.spec.name) }
}

// `specs` has all of its layers, by name and in order, and any others only beneath them.
pub spec fn Surface.is_kept_by(self, specs: [LayerSpec]) -> Bool {
  specs.size >= @layers.size
    and every depth, layer in @layers { names.same(specs[depth].name, layer.spec.name) }
}

pub spec fn Surface.is_described_as(self, specs: [LayerSpec]) -> Bool {
  @layers.size == specs.size and every depth, spec in specs { @layers[depth].spec == spec }
}

// Its defects, and its old layers' conditions and rounds, are as they were. Any new layers are
// intact, and have never been applied. Backdating by a clock that's set before `untouched_dry_at`
// brings their `dry_at` earlier still.
pub spec fn Surface.only_adds_sound_layers_to(self, before: Surface) -> Bool {
  @defects == before.defects
    and @layers.size >= before.layers.size
    and every depth, layer in @layers {
      if before.layers.get(depth) is some(was) {
        layer.condition == was.condition
          and layer.times_opened == was.times_opened
          and layer.times_restored == was.times_restored
      } else {
        layer.condition is :intact and layer.applied_at is none and layer.dry_at <= untouched_dry_at
      }
    }
}

// No layer has another's time of application, or has lost its own. A new name has the time of the
// dropped layer whose place it took, or else has none, and then no time was dropped.
pub spec fn Surface.keeps_own_times_of(self, before: Surface, backdated_at: Moment?) -> Bool {
  every depth, layer in @layers {
    if before.depth_of(layer.spec.name) is some(was_at) {
      layer.has_time_of(before.layers[was_at], backdated_at)
    } else {
      (@layers.size == before.layers.size
          and @has_dropped(before.layers[depth])
          and layer.has_time_of(before.layers[depth], backdated_at))
        or (layer.applied_at is none
          and every was in before.layers { was.applied_at is none or not @has_dropped(was) })
    }
  }
}

spec fn Surface.has_dropped(self, was: Layer) -> Bool {
  every layer in @layers { not names.same(layer.spec.name, was.spec.name) }
}

// Each layer keeps its time of application, or else its wait if that time isn't known. Backdating
// only cuts that wait down to a whole drying time.
pub spec fn Surface.dries_from_same_times_as(self, before: Surface, backdated_at: Moment?) -> Bool {
  @layers.size >= before.layers.size and every depth, was in before.layers {
    layer = @layers[depth]
    layer.has_time_of(was, backdated_at)
      and if was.applied_at is none {
        layer.dry_at == match backdated_at {
          some(now) => min(was.dry_at, now + 1m * layer.spec.dry_minutes)
          none => was.dry_at
        }
      }
  }
}

// It has that layer's time of application, unless backdating found that time still to come.
spec fn Layer.has_time_of(self, was: Layer, backdated_at: Moment?) -> Bool {
  if was.applied_at is some(then) and backdated_at is some(now) and now < then {
    @applied_at == now
  } else {
    @applied_at == was.applied_at
  }
}

// Each layer waits for just the time that's described, and only keeps dust out if it's called
// paint.
pub spec fn Surface.is_backdated(self) -> Bool {
  every layer in @layers {
    (if layer.applied_at is some(then) { layer.dry_at == then + 1m * layer.spec.dry_minutes })
      and if layer.spec.fitting is :wet_paint {
        layer.paint_dry_at == layer.dry_at
      } else {
        layer.paint_dry_at is none
      }
  }
}

// No layer waits, or keeps dust out, for longer than its drying time from then.
pub spec fn Surface.dries_in_time_from(self, start: Moment) -> Bool {
  every layer in @layers {
    end = start + 1m * layer.spec.dry_minutes
    not layer.is_wet(end) and not layer.is_wet_paint(end)
  }
}
