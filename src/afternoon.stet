// One afternoon on one job: what the plumber can do, how long it takes and how the day ends.
import ./camera { Camera, Reel, full_reel, is_within_reach }
import ./gear { Kit }
import ./grid { Spot, Turn }
import ./job { Cover, Job, Room, is_way_in }
import ./water { Water }

pub const daylight = 4h
pub const cover_time = 10m
pub const tap_time = 5m
const push_time = 45s
const push_time_per_bend = 15s
const pull_time = 30s
const twist_time = 2m

pub fn dig_time(kit: Kit) -> Duration {
  if kit.has(:digger) { 20m } else { 45m }
}

// The soil is sodden within this many metres of the fault.
pub const sodden_metres = 2

pub type Action = steer(Turn) | pull | twist | move_to(Cover) | turn_tap(Room) | dig(Spot)

// What came of an action.
pub type Report =
  | pushed(Turn)
  | swivelled
  | pulled(Turn)  // the turn that the camera backed out of
  | twisted
  | moved
  | tap_turned(was_flooding: Bool)
  | dug(Spot)
  | stuck(camera.Refusal)
  | refused(Refusal)

pub type Refusal = day_over | too_dark | wound_in | not_snagged | same_cover | not_lawn | same_hole

pub type Stage = working | fixed | beaten

pub type Soil = sodden | firm

pub type Afternoon {
  pub readonly job: Job,
  pub readonly probe: Camera,
  pub readonly debrief_route: List<Spot>,  // a way in that today's reel could take
  pub readonly cover: Cover = 0,
  pub readonly tap: Room? = none,
  pub readonly holes: List<Spot> = [],
  pub readonly elapsed: Duration,  // since 1:00, however late she started
  pub readonly stage: Stage = :working,
}
  // The camera is in this job's pipes, and its cable comes up through the chosen cover.
  claim identical(@probe.pipes, @job.yard.pipes) and @probe.entry() == @job.yard.covers[@cover]
  // The fault is within reach of a cover, with the kit and the reel that she has today.
  claim is_way_in(@job.yard, @debrief_route, @probe.kit, @probe.reel)
  // Digging on the fault wins, and nothing else does.
  claim (@stage is :fixed) == @holes.has(@job.yard.fault)
  // Nobody loses in daylight, or without having dug.
  claim if @stage is :beaten { @elapsed >= 4h and not @holes.is_empty() }

// She gets the reel that she asked for just if it can reach the fault. Otherwise it's the full one,
// since one that was only just long enough would tell her how far in the fault is.
pub spec fn is_right_reel(day: Afternoon, asked: Reel) -> Bool {
  can_reach = any route: [Spot] { is_way_in(day.job.yard, route, day.probe.kit, asked) }
  day.probe.reel == if can_reach { asked } else { 18 }
}

pub fn Afternoon.new(
  take chosen: Job,
  kit: Kit = [],
  start: Duration = 0s,
  reel: Reel = full_reel,
) -> Afternoon {
  claim identical(result.job, chosen) and result.stage is :working and result.elapsed == start
  claim result.holes.is_empty() and result.tap is none and result.probe.is_at_entry()
  claim result.probe.kit == kit and result.probe.cut_roots.is_empty()
  claim is_right_reel(result, reel)
  claim if reel == 18 { result.debrief_route == chosen.yard.planned_route }

  (todays_reel, debrief_route) = match chosen.find_way_in(kit, reel) {
    some(way) => (reel, way)
    none => (full_reel, chosen.yard.planned_route)
  }

  probe = Camera.new(chosen.yard.pipes, chosen.yard.covers[0], kit, todays_reel)
  Afternoon { probe, debrief_route, job: chosen, elapsed: start }
}

pub fn Afternoon.is_over(self) -> Bool { @stage is not :working }

// After dark, there's nothing left to do but dig one last hole.
pub fn Afternoon.is_dark(self) -> Bool { @elapsed >= daylight }

// One star is for the fix, one for digging only once, and one for finishing in daylight.
pub fn Afternoon.stars(self) -> Size {
  if @stage is not :fixed { return 0 }
  [true, @holes.size == 1, not @is_dark()].count(is_earned => is_earned)
}

pub fn Afternoon.water_at(self, spot: Spot) -> Water {
  // There's the running tap's water, and no other.
  claim result == match @tap {
    some(room) => water.water_at(@job.yard.pipes, @job.yard.inlets[Int(room)], spot)
    none => :dry
  }

  room = @tap else return :dry
  water.water_at(@job.yard.pipes, @job.yard.inlet(room), spot)
}

pub fn Afternoon.is_flooding(self) -> Bool {
  // A tap floods the garden just if its water runs into the fault.
  claim result
    == (@stage is not :fixed
      and @tap is some(room)
      and water.first_blockage(@job.yard.pipes, @job.yard.inlet(room)) == @job.yard.fault)

  @stage is not :fixed and @tap is some(room) and @job.yard.floods(room)
}

pub fn Afternoon.is_puddle(self, spot: Spot) -> Bool {
  radius = if @is_flooding() { 2 } else { 1 }
  @stage is not :fixed and spot.distance(@job.yard.puddle) <= radius
}

// Only a miss tells of its soil, so this is none at the fault and wherever she hasn't dug.
pub fn Afternoon.soil_at(self, spot: Spot) -> Soil? {
  if not @holes.has(spot) or spot == @job.yard.fault { return none }
  if spot.distance(@job.yard.fault) <= sodden_metres { :sodden } else { :firm }
}

// The times in README.md. The claims write their numbers out, so that a slip in a constant shows.
spec fn time_taken(report: Report, bends: Int, kit: Kit) -> Duration {
  match report {
    :pushed(_) => if kit.has(:slick_cable) { 45s } else { 45s + 15s * bends }
    :pulled(_) => 30s
    :twisted => 2m
    :tap_turned(_) => 5m
    :moved => 10m
    :dug(_) => if kit.has(:digger) { 20m } else { 45m }
    :swivelled | :stuck(_) | :refused(_) => 0s
  }
}

// What an action has to do and report while there's daylight. Whatever it isn't about stays as it
// was.
spec fn is_carried_out(
  action: Action,
  report: Report,
  before: Afternoon,
  after: Afternoon,
) -> Bool {
  (was, now) = (before.probe, after.probe)
  is_refused = report is :stuck(_) | :refused(_)
  is_camera_right = match action {
    :steer(turn) => if was.is_at_entry() and turn is not :ahead {
      report is :swivelled and now.route == was.route and now.snag == was.snag
    } else if was.snag == 0
        and was.tip().step(was.facing().turned(turn)) is some(next)
        and is_within_reach(was.pipes, was.route + [next], was.kit, was.reel) {
      report == :pushed(turn)
        and now.route == was.route + [next]
        and now.snag == camera.grip_at(was, next)
    } else {
      is_refused
    }
    :pull => if was.snag == 0 and not was.is_at_entry() {
      report is :pulled(_) and was.route == now.route + [was.tip()] and now.snag == 0
    } else {
      is_refused
    }
    :twist => if was.snag > 0 {
      report is :twisted and now.route == was.route and now.snag == was.snag - 1
    } else {
      is_refused
    }
    :move_to(cover) => if was.snag == 0 and cover != before.cover {
      report is :moved and after.cover == cover and now.is_at_entry() and now.snag == 0
    } else {
      is_refused
    }
    :turn_tap(_) => report == :tap_turned(before.is_flooding()) and identical(now, was)
    :dig(_) => (report is :dug(_) or is_refused) and identical(now, was)
  }

  is_tap_right = match action {
    :turn_tap(room) => if before.tap == room { after.tap is none } else { after.tap == room }
    else => after.tap == before.tap
  }

  is_camera_right and is_tap_right
}

pub fn Afternoon.act(edit self, action: Action) -> Report {
  claim if old @stage is :working and old @elapsed < 4h {
    is_carried_out(action, result, old self, self)
  }

  claim @elapsed == old @elapsed + time_taken(result, @probe.bends, @probe.kit)

  // Only a twist with the cutter cuts roots, and nothing brings them back.
  claim if result is :twisted and @probe.kit.has(:cutter) {
    @probe.cut_roots == old @probe.cut_roots + [@probe.tip()]
  } else {
    @probe.cut_roots == old @probe.cut_roots
  }

  // From 5:00 there's nothing left but to dig, and once the day is over there's nothing at all.
  claim if old @elapsed >= 4h { result is :dug(_) | :refused(_) }
  claim if old @stage is not :working { result is :refused(_) }

  // Any square of lawn can be dug, once. The day only ends with a hole, and a miss ends it just if
  // it's finished at or after 5:00.
  claim if action is :dig(spot) and old @stage is :working {
    (result == :dug(spot)) == (spot.is_lawn() and not (old @holes).has(spot))
  }

  claim if result is :dug(spot) {
    action == :dig(spot)
      and @holes == old @holes + [spot]
      and (@stage is :beaten) == (spot != @job.yard.fault and @elapsed >= 4h)
  } else {
    @holes == old @holes and @stage == old @stage
  }

  // Until the day is over, the fault can always be dug up, even after dark.
  claim if old @stage is :working and action == :dig(old @job.yard.fault) { @stage is :fixed }

  // An action that comes to nothing costs nothing.
  claim if result is :stuck(_) | :refused(_) { identical(self, old self) }
  claim identical(@job, old @job)
    and @probe.kit == old @probe.kit
    and @probe.reel == old @probe.reel

  if @is_over() { return :refused(:day_over) }
  if @is_dark() and action is not :dig(_) { return :refused(:too_dark) }
  match action {
    :steer(turn) => @steer(turn)
    :pull => @pull()
    :twist => @twist()
    :move_to(cover) => @move_to(cover)
    :turn_tap(room) => @turn_tap(room)
    :dig(spot) => @dig(spot)
  }
}

// At the entry, left and right choose an opening. In the pipe, they take a bend or a branch.
fn Afternoon.steer(edit self, turn: Turn) -> Report {
  if @probe.is_at_entry() and turn is not :ahead {
    @probe.swivel(turn)
    return :swivelled
  }

  next = @probe.tip().step(@probe.facing().turned(turn)) else return :stuck(:no_opening)
  @probe.push(next) catch reason { return :stuck(reason) }
  @elapsed += push_time
  if not @probe.kit.has(:slick_cable) { @elapsed += push_time_per_bend * @probe.bends }
  :pushed(turn)
}

fn Afternoon.pull(edit self) -> Report {
  if @probe.is_at_entry() { return :refused(:wound_in) }
  was_facing = @probe.facing()
  @probe.pull() catch reason { return :stuck(reason) }
  @elapsed += pull_time
  :pulled(@probe.facing().turn_to(was_facing) else panic("a route never doubles back"))
}

fn Afternoon.twist(edit self) -> Report {
  if @probe.snag == 0 { return :refused(:not_snagged) }
  @probe.twist()
  @elapsed += twist_time
  :twisted
}

fn Afternoon.move_to(edit self, cover: Cover) -> Report {
  if cover == @cover { return :refused(:same_cover) }
  if @probe.snag > 0 { return :stuck(:snagged) }
  @probe.move_to(@job.yard.covers[cover])
  @cover = cover
  @elapsed += cover_time
  :moved
}

// Only one tap runs at a time.
fn Afternoon.turn_tap(edit self, room: Room) -> Report {
  was_flooding = @is_flooding()
  @tap = if @tap == room { none } else { room }
  @elapsed += tap_time
  :tap_turned(was_flooding)
}

fn Afternoon.dig(edit self, spot: Spot) -> Report {
  require @stage is :working

  if not spot.is_lawn() { return :refused(:not_lawn) }
  if @holes.has(spot) { return :refused(:same_hole) }
  @holes.push(spot)
  @elapsed += dig_time(@probe.kit)
  if spot == @job.yard.fault { @stage = :fixed } else if @is_dark() { @stage = :beaten }

  :dug(spot)
}
