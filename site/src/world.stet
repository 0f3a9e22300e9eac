// The whole tank, moving on a step at a time. Nothing here needs a GPU.
import shading { Vec2 }
import ./knobs { Knobs }
import ./physics/anodes { Anode }
import ./physics/bubbles { Bubbles }
import ./physics/cathode { Cathode }
import ./physics/field { Field }
import ./physics/flow { Flow }
import ./physics/ions { Ions }
import ./physics/transport
import ./rig/designs { Design }
import ./rig/geometry { center_of, distance_to_segment }
import ./rig/outline { Point, is_outline_of }
import ./rig/rig { Rig }
import ./rules/bath { Bath, is_connected }
import ./rules/gauge { keeps_coat, thickness }
import ./rules/grid { Cell, Face }
import ./setup { Setup }
import ./world/try_clock { TryClock, steps_per_second }

part world/relations
part world/stirring
part world/undo

pub const step_seconds = 1.0 / steps_per_second

// `is_altered` says whether the rig has been changed since it was hung or set up.
pub type World {
  pub readonly design: Design,
  pub readonly rig: Rig,
  pub readonly bath: Bath,
  pub readonly outline: List<Point>,
  pub readonly anodes: List<Anode>,
  pub readonly cathode: Cathode,
  pub readonly field: Field,
  pub readonly flow: Flow,
  pub readonly ions: Ions = Ions(),
  pub readonly bubbles: Bubbles = Bubbles(),
  pub readonly knobs: Knobs,
  pub readonly time: F64 = 0.0,
  pub readonly is_altered: Bool = false,
  pub readonly clock: TryClock = TryClock(),
  pub readonly history: History = History {},
}
  // The bath's rules go by its tank, and the jeweler draws and sees the rig. They never differ.
  claim @rig.is_shown_by(@bath.tank)
  claim is_outline_of(@outline, @bath.tank)

pub fn World.new(design: Design) -> World {
  claim every face: Face { result.bath.coat[face] == 0 }

  World.resume(Setup(design), is_altered: false)
}

// A world that has the rig and the knobs of an earlier visit, and a bare pendant.
pub fn World.resume(setup: Setup, is_altered: Bool) -> World {
  claim result.is_fresh_from(setup) and result.is_altered == is_altered

  rig = setup.rig
  tank = rig.tank()
  var world = World {
    design: setup.design,
    rig,
    knobs: setup.knobs,
    is_altered,
    bath: Bath(tank),
    outline: outline.trace(rig, tank),
    anodes: anodes.find(rig, tank),
    cathode: Cathode(),
    field: Field(tank),
    flow: Flow(tank),
  }

  world.start_current()
  world
}

pub fn World.setup(self) -> Setup { Setup { design: @design, rig: @rig, knobs: @knobs } }

// It has exactly this rig, these knobs and this button, with no coat, a clock at zero and nothing
// to undo.
pub spec fn World.is_fresh_from(self, setup: Setup) -> Bool {
  identical(@rig, setup.rig)
    and @knobs == setup.knobs
    and @design == setup.design
    and @clock.steps == 0
    and not @clock.is_hands_on
    and @history.is_empty()
    and every face: Face { @bath.coat[face] == 0 }
}

// The current is already running when a pendant appears.
fn World.start_current(edit self) {
  @solve_field(600)
  anodes.dissolve(edit @anodes, edit @bath, @field, 0)
  @ions = Ions()
  for _ in 0..120 { @move_ions(0.08) }
}

pub fn World.rearrange(edit self, take rig: Rig) {
  claim (identical(@rig, rig) and @is_altered and marks_hands_on_just_if(old self, self, true))
    or (rig.looks_like(@rig) and identical(self, old self))
  claim if rig == old @rig { identical(self, old self) }
  claim keeps_coat(old @bath, @bath) and identical(@history, old @history)
  claim is_untouched_unless_rig_changes(old self, self) and is_untouched_or_hands_on(old self, self)

  if not @is_changed_by(rig) { return }
  @is_altered = true
  @clock.mark_hands_on()
  @put_in(:bare(rig))
}

pub fn World.change_rig(edit self, change: fn(edit Rig)) {
  var rig = copy @rig
  change(edit rig)
  @rearrange(rig)
}

// A brush that finds no room still shifts the distances far from any edge. Alone, that's no change,
// and is dropped so that the plating can't feel it. But a stroke that has changed the rig keeps all
// that it does, which is how it smooths a seam.
fn World.is_changed_by(self, rig: Rig) -> Bool {
  if @history.is_stroke(rig) { rig != @rig } else { not rig.looks_like(@rig) }
}

// A rig's outline is bare where it's new, but one that comes back from a snapshot brings its coat.
type Incoming = bare(Rig) | coated(Snapshot)

fn World.put_in(edit self, take incoming: Incoming) {
  match take incoming {
    :bare(rig) => {
      @bath.rearrange(rig.tank())
      @rig = rig
    }
    :coated(earlier) => {
      returned = @bath.put_back(earlier.bath)
      @cathode.put_back(earlier.cathode, earlier.bath, returned)
      @rig = earlier.rig
    }
  }

  @outline = outline.trace(@rig, @bath.tank)
  @anodes = anodes.find(@rig, @bath.tank)
  @cathode.forget_bare_faces(@bath)
  @field.fit(@bath.tank)
  @flow.fit(@bath.tank)
}

// Begins another try with the same rig, and the same copper.
pub fn World.strip(edit self) {
  claim every face: Face { @bath.coat[face] == 0 }
  claim identical(@rig, old @rig)
  claim @clock.steps == 0 and not @clock.is_hands_on and @history.is_empty()

  @clock = TryClock()
  @history = History {}
  @bath.strip()
  @bath.repay()
  @bath.mix()
  @cathode.forget_bare_faces(@bath)
}

pub fn World.hang(edit self, design: Design) {
  claim @is_fresh_from(Setup(design, knobs: old @knobs)) and not @is_altered

  @set_up(Setup(design, knobs: @knobs))
}

// Puts a rig in place of all that's in the tank.
pub fn World.set_up(edit self, setup: Setup) {
  claim @is_fresh_from(setup) and not @is_altered
  claim @bath.is_switched_on == (old @bath).is_switched_on

  @put_in(:bare(setup.rig))
  (@design, @knobs, @is_altered) = (setup.design, setup.knobs, false)
  @strip()
  @start_current()
}

pub fn World.point_on(self, face: Face) -> Point? {
  claim if result is some(point) { point.face == face } else { not @bath.tank.is_outline(face) }

  @outline.first_where(point => point.face == face)
}

// The solution recovers while the supply is off, which the clock doesn't show.
pub fn World.set_supply(edit self, is_on: Bool) {
  claim @bath.is_switched_on == is_on and @bath.coat == (old @bath).coat
  claim marks_hands_on_just_if(old self, self, is_on and not (old @bath).is_switched_on)
  claim identical(@history, old @history)

  // No coat grows while it's off.
  claim not is_on or is_untouched_or_hands_on(old self, self)

  if is_on and not @bath.is_switched_on { @clock.mark_hands_on() }
  @bath.is_switched_on = is_on
}

pub fn World.turn(edit self, knobs: Knobs) {
  claim @knobs == knobs and identical(@bath, old @bath)
  claim marks_hands_on_just_if(old self, self, knobs != old @knobs)
    and identical(@history, old @history)
  claim is_untouched_or_hands_on(old self, self)

  if knobs != @knobs { @clock.mark_hands_on() }
  @knobs = knobs
}

// The voltage across the bath. There's none once the bars have all been eaten away.
pub fn World.drive(self) -> F64 {
  if @bath.is_switched_on and @bath.bars.any(grains => grains > 0) { @knobs.volts() } else { 0.0 }
}

pub fn World.step(edit self) {
  claim every face: Face {
    @bath.coat[face] == (old @bath).coat[face] or is_connected(old @bath, face)
  }

  claim every face: Face { @bath.coat[face] >= (old @bath).coat[face] }
  claim (old @bath).is_switched_on or @bath.bars == (old @bath).bars
  claim identical(@rig, old @rig) and @bath.is_switched_on == (old @bath).is_switched_on
  claim @clock.steps == old @clock.steps + if @bath.is_switched_on { 1 } else { 0 }
  claim @clock.is_hands_on == old @clock.is_hands_on and identical(@history, old @history)

  @time += step_seconds
  if @bath.is_switched_on { @clock.tick() }
  @solve_field(6)
  volts = @drive()
  plated = @cathode.plate(edit @bath, @outline, @field, volts, step_seconds)
  anodes.dissolve(edit @anodes, edit @bath, @field, plated)
  @flow.step(@bath, step_seconds)
  transport.spread(edit @bath, @field.potentials(), @flow, volts, @knobs.air(), step_seconds)
  @move_ions(step_seconds)
  @move_bubbles()
}

fn World.solve_field(edit self, sweeps: Int) {
  sources = anodes.contacts(@anodes, @bath)
  sinks = @cathode.contacts(@bath, @outline, @knobs.volts())
  @field.solve(sources, sinks, sweeps)
}

fn World.move_ions(edit self, seconds: F64) {
  @ions.release(@anodes, @drive(), seconds)
  @ions.drift(@bath.tank, @field, @flow, @drive(), seconds)
}

fn World.move_bubbles(edit self) {
  @bubbles.blow(@knobs.air(), step_seconds)
  @bubbles.fizz(@outline, @cathode, step_seconds)
  @bubbles.rise(edit @flow, @rig, step_seconds)
}
