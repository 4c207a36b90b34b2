// The garden's water, and the round that it makes: from the spring, through the air and the tubes
// to the pool, and back underground. No other module can write a Garden's fields.
import shading { random, vec2 }
import ./body { Body }
import ./drop { Drop, keeps_drops }
import ./event { Event }
import ./fitting { Fitting, Notch, wall_height, wall_width }
import ./piece { Piece, handled_gently, swung_fairly }
import ./trip { Trip, are_left_in, count_ending, is_in_mouth, jostled, shapes }

// There's enough water to fill the most tubes that can be hung, with plenty left over.
pub const supply = 4500
pub const spring_capacity = 300
pub const most_pieces = 28

// `trips` says what became of each drop that was in the air during the last step.
pub type Garden {
  pub readonly spring: Size = spring_capacity,
  pub readonly air: List<Drop> = [],
  pub readonly pieces: List<Piece> = [],
  pub readonly pool: Size = supply - spring_capacity,
  pub readonly steps: Size = 0,
  trips: ProofOnly<List<Trip>> = proof_only([]),
}
  // Every drop is in the spring, the air, a tube or the pool.
  claim @spring + @air.size + water_in(@pieces) + @pool == supply
  claim @pieces.size <= most_pieces

  // Tinkering takes no drop out of the air, and doesn't touch the spring or the pool. So whatever
  // water a tube loses by it is in the air.
  claim every pub method except [step] {
    keeps_drops(old @air, @air) and @spring == old @spring and @pool == old @pool
  }

spec fn water_in(pieces: [Piece]) -> Int { pieces.sum(hung => hung.held()) }

spec fn have_kept_still(before: [Piece], after: [Piece]) -> Bool {
  after.size == before.size and every k in 0..after.size {
    after[k].fitting == before[k].fitting and after[k].tilt() == before[k].tilt()
  }
}

pub spec fn all_swung_fairly(before: [Piece], after: [Piece]) -> Bool {
  after.size == before.size and every k in 0..after.size {
    after[k].fitting == before[k].fitting and swung_fairly(before[k], after[k].tilt())
  }
}

pub spec fn Garden.is_hung_with(self, fittings: [Fitting]) -> Bool {
  @pieces.size == fittings.size and every k, hung in @pieces { hung.fitting == fittings[k] }
}

pub fn Garden.new(fittings: [Fitting]) -> Garden {
  claim result.is_hung_with(fittings[..min(fittings.size, most_pieces)])

  var garden = Garden {}
  for wanted in fittings { _ = garden.hang(wanted) }
  garden
}

// The y of the pool's surface, which sinks as the tubes fill.
pub fn Garden.waterline(self) -> F32 {
  // It stays at the foot of the wall, below every peg.
  claim 107 <= result <= 113

  wall_height - 5 + F32(supply - @pool) / (wall_width * 5)
}

// ## Tinkering

// Returns false if the wall is full.
pub fn Garden.hang(edit self, wanted: Fitting) -> Bool {
  claim result == (old @pieces.size < most_pieces)
  claim @pieces.size == old @pieces.size + (if result { 1 } else { 0 })
  claim if result {
    @pieces.last() is some(hung) and hung.fitting == wanted and hung.is_fresh()
  }

  // The other pieces are just as they were.
  claim every k, other in old @pieces { identical(@pieces[k], other) }

  @hang_at(@pieces.size, wanted)
}

// Hangs it in front of the first `index` pieces, and behind the rest.
pub fn Garden.hang_at(edit self, index: Size, wanted: Fitting) -> Bool {
  require index <= @pieces.size
  spec was = old @pieces
  claim result == (was.size < most_pieces)
  claim if result {
    identical(@pieces, was[..index] + [Piece(wanted)] + was[index..])
  } else {
    identical(self, old self)
  }

  if @pieces.size == most_pieces { return false }
  @pieces.insert(index, Piece(wanted))
  true
}

pub fn Garden.refit(edit self, index: Size, wanted: Fitting) {
  require index < @pieces.size
  claim @pieces.size == old @pieces.size
  claim @pieces[index].fitting == wanted and handled_gently(old @pieces[index], @pieces[index])

  // It never lowers a tube's mouth.
  claim if wanted.kind == :tube { @pieces[index].tilt() <= old @pieces[index].tilt() }

  // The other pieces are just as they were.
  claim every k, other in old @pieces { k == index or identical(@pieces[k], other) }

  @pieces[index].refit(wanted, edit @air)
}

pub fn Garden.take_down(edit self, index: Size) {
  require index < @pieces.size
  claim @air.size == old @air.size + old @pieces[index].held()

  // The other pieces are just as they were.
  claim identical(@pieces, (old @pieces)[..index] + (old @pieces)[index + 1..])

  @air.append(@pieces.remove(index).spilled())
}

// ## Time

pub spec fn crushed_nothing(before: Garden, after: Garden, leaf: Body?) -> Bool {
  // Each falling drop makes a trip of its own among the pieces as they've swung, and is still in
  // the air unless that took it to the waterline or a tube's mouth.
  all_set_out = keeps_drops(before.air, after.trips.map(made => made.start))
  all_fair = every made in after.trips {
    made.is_fair(leaf, shapes(after.pieces), before.waterline())
  }

  // No other water gets to the pool, or into a tube. A tube loses none while its mouth is up.
  pool_agrees =
    after.spring + after.pool <= before.spring + before.pool + count_ending(after.trips, :pool)
  tubes_agree = after.pieces.size == before.pieces.size and every k, hung in after.pieces {
    filled = before.pieces[k].held() + count_ending(after.trips, :tube(k))
    hung.held() == filled or (hung.held() < filled and hung.tilt() > 0)
  }

  all_set_out and all_fair and are_left_in(after.air, after.trips) and pool_agrees and tubes_agree
}

// No drop was in the air at any time during the last step.
pub spec fn Garden.nothing_fell(self) -> Bool { @trips.size == 0 }

pub spec fn are_all_knocks(events: [Event]) -> Bool {
  every event in events { event is :knock(_) }
}

// A sixtieth of a second passes. `leaf` is something that's being held in the way of the water.
pub fn Garden.step(edit self, leaf: Body? = none) -> List<Event> {
  claim all_swung_fairly(old @pieces, @pieces)
  claim crushed_nothing(old self, self, leaf)
  claim if @nothing_fell() { @air.is_empty() and are_all_knocks(result) }

  var events = List<Event>()
  @steps += 1
  @swing_tubes(edit events)
  @run_spouts()
  @move_drops(leaf, edit events)
  @refill_spring()
  events
}

fn Garden.swing_tubes(edit self, edit events: List<Event>) {
  claim all_swung_fairly(old @pieces, @pieces)
  claim keeps_drops(old @air, @air) and @spring == old @spring and @pool == old @pool
  claim if are_all_knocks(old events) { are_all_knocks(events) }
  claim every k, hung in @pieces {
    hung.held() == (old @pieces)[k].held()
      or (hung.held() < (old @pieces)[k].held() and hung.tilt() > 0)
  }

  for index in 0..@pieces.size {
    if @pieces[index].swing() { events.push(:knock(@pieces[index].fitting)) }
    @pieces[index].pour(edit @air, @steps *% 7919)
  }
}

table steps_between_drops(flow: Notch) -> Int {
  1 => 20
  2 => 12
  3 => 7
  4 => 5
  5 => 3
}

fn Garden.run_spouts(edit self) {
  claim identical(@pieces, old @pieces)
  claim keeps_drops(old @air, @air) and @pool == old @pool

  for index, hung in @pieces {
    spout = hung.fitting
    if spout.kind != :spout or @spring == 0 or @steps % steps_between_drops(spout.notch) != 0 {
      continue
    }

    seed = @steps *% most_pieces +% index
    @spring -= 1
    @air.push(Drop(spout.peg() + vec2(0, 2), vec2((random(~seed) - 0.5) * 0.012, 0.05), seed))
  }
}

fn Garden.move_drops(edit self, leaf: Body?, edit events: List<Event>) {
  claim have_kept_still(old @pieces, @pieces)
  claim identical(@trips.map(made => made.start), old @air)
  claim every made in @trips { made.is_fair(leaf, shapes(@pieces), old @waterline()) }
  claim are_left_in(@air, @trips)
  claim if @nothing_fell() { identical(events, old events) }
  claim @spring == old @spring and @pool == old @pool + count_ending(@trips, :pool)
  claim every k, hung in @pieces {
    hung.held() == (old @pieces)[k].held() + count_ending(@trips, :tube(k))
  }

  (bodies, waterline) = (@pieces.map(hung => hung.body()), @waterline())
  var falling = replace(edit @air, [])
  @trips = proof_only([])
  for done, edit moving in falling {
    // The drops that haven't had their turn are still in `falling`.
    invariant @spring + @air.size + (falling.size - done) + water_in(@pieces) + @pool == supply
    invariant have_kept_still(old @pieces, @pieces)
    invariant @trips.size == done
      and every k, made in @trips { identical(made.start, (old @air)[k]) }
    invariant every k in done..falling.size { identical(falling[k], (old @air)[k]) }
    invariant every made in @trips { made.is_fair(leaf, shapes(old @pieces), waterline) }
    invariant are_left_in(@air, @trips)
    invariant if done == 0 { identical(events, old events) }
    invariant @pool == old @pool + count_ending(@trips, :pool)
    invariant every k, hung in @pieces {
      hung.held() == (old @pieces)[k].held() + count_ending(@trips, :tube(k))
    }

    spec start = moving
    moving.fall()
    if leaf is some(solid) and moving.strike(solid) is some(force) {
      events.push(:splash(moving.at, force))
    }

    spec var ending = trip.Ending.pool
    if moving.at.y >= waterline {
      @pool += 1
      events.push(:plop(moving.at.x))
    } else if meet_pieces(edit moving, edit @pieces, bodies, edit events) is some(index) {
      spec ending = :tube(index)
    } else {
      spec ending = :air
      @air.push(moving)
    }

    @trips =
      proof_only(@trips + [Trip { start, is_stuck: moving.is_stuck(), end: moving.at, ending }])
  }

  prove identical(shapes(@pieces), shapes(old @pieces))
}

// Returns the index of the tube that took the drop in, if one did.
fn meet_pieces(
  edit moving: Drop,
  edit pieces: List<Piece>,
  bodies: [Body],
  edit events: List<Event>,
) -> Size? {
  proved require bodies.size == pieces.size
    and every k, hung in pieces { identical(bodies[k], hung.body()) }
  claim water_in(pieces) == old water_in(pieces) + (if result is none { 0 } else { 1 })
  claim have_kept_still(old pieces, pieces)
  claim every k, hung in pieces {
    hung.held() == (old pieces)[k].held() + (if result == k { 1 } else { 0 })
  }

  claim if result is some(k) {
    k < pieces.size and is_in_mouth(moving.at, shapes(old pieces)[k])
  }

  claim moving.is_stuck() == old moving.is_stuck()
  claim identical(
    moving.at,
    jostled(old moving.at, moving.is_stuck(), shapes(old pieces), result else pieces.size),
  )

  for index, solid in bodies {
    invariant identical(
      moving.at,
      jostled(old moving.at, moving.is_stuck(), shapes(old pieces), index),
    )

    if not solid.is_near(moving.at) { continue }

    // Poured water goes only to a lower tube. Otherwise it could go round and round for ever.
    is_downstream = pieces[index].fitting.y > moving.poured_from
    if is_downstream and pieces[index].take_in(solid.pose.to_local(moving.at)) {
      events.push(:splash(moving.at, moving.velocity.length() / 2))
      return index
    }

    pieces[index].deflect(edit moving, solid, edit events)
  }

  none
}

// The emptier the spring is, the faster the pool seeps back to it.
fn Garden.refill_spring(edit self) {
  seeped = min(max(spring_capacity - @spring, 0).ceil_div(30), @pool)
  @pool -= seeped
  @spring += seeped
}
