// What the instruments say about one moment of the world.
import ./physics/cathode { starving_strength }
import ./rig/outline { Point }
import ./rules/bath { Bath, is_connected }
import ./rules/gauge { Survey, Tally }
import ./rules/grid { Face }
import ./world { World }

// The job is done once the whole outline has this much, even where it's under plastic.
pub const goal_nanometers = 10_000

pub fn goal_percent(progress: Int) -> Int { progress * 100 / goal_nanometers }

// One point of the exposed outline. `rate` is in nanometers a second.
pub data Sample { face: Face, nanometers: Int, rate: F64 }

// `text` is what it says while both knobs have room to turn.
pub table Advice | text: Str {
  empty          | "Nothing is exposed to the bath. Draw a pendant, or pick one above."
  switched_off   | "The supply is off, so no copper settles."
  spent          | "The bars are used up. Strip the coat to cast new ones."
  loose          | "Some of the silver has no wire, so it's staying bare. Clip one on with Wire."
  hidden         | "Plastic is hiding outline that's short of the goal. Erase the plastic there."
  blocked        | "No current is getting through to the pendant."
  lopsided       | "Part of the outline is getting almost nothing. Drag some bars round to face it."
  rough          | "The tips are going on rough. Lower the voltage, or shield them."
  starved        | "The solution has run out where it's palest. Stir it there, or turn up the air."
  uneven         | "The tips are ahead of the hollows. Try shields, and a gentler voltage."
  even           | "It's going on nicely. Strip the coat for a clean try with this rig."
}

// Whether it names something that stops the plating. The rest say how the coat is going.
pub fn Advice.is_obstacle(self) -> Bool {
  self is :empty | :switched_off | :spent | :loose | :hidden | :blocked
}

// Which of the knobs are already as far as the advice could want them.
pub data Limits { is_voltage_lowest: Bool, is_air_full: Bool }

pub fn Advice.words(self, limits: Limits) -> Str {
  match self {
    :rough if limits.is_voltage_lowest => "The tips are going on rough. Shield them."
    :starved if limits.is_air_full => "The solution has run out where it's palest. Stir it there."
    :uneven if limits.is_voltage_lowest => "The tips are ahead of the hollows. Try shields."
    else => @text
  }
}

// The advice never asks for a knob to be turned further than it goes.
claim every advice: Advice, is_voltage_lowest: Bool, is_air_full: Bool {
  words = advice.words(Limits { is_voltage_lowest, is_air_full })
  not (is_voltage_lowest and words.contains("voltage"))
    and not (is_air_full and words.contains("air"))
}

// Nor does it lose any words while the knobs have room, or ever fall silent.
claim every advice: Advice, is_voltage_lowest: Bool, is_air_full: Bool {
  words = advice.words(Limits { is_voltage_lowest, is_air_full })
  words.size > 0 and (is_voltage_lowest or is_air_full or words == advice.text)
}

// `survey` and `samples` are of the exposed outline, and the samples go clockwise round each piece,
// from its top. `progress` is how many of the goal's nanometers the whole outline has, and
// `seconds` is the clock.
pub data Readings {
  survey: Survey?,
  progress: Int,
  tally: Tally,
  samples: List<Sample>,
  advice: Advice,
  seconds: Size,
}

spec fn is_hiding(bath: Bath) -> Bool {
  any face: Face {
    bath.tank.would_be_exposed(face)
      and not bath.tank.is_exposed(face)
      and gauge.thickness(bath, face) < goal_nanometers
  }
}

spec fn is_true_of_exposed(survey: Survey, bath: Bath) -> Bool {
  (every spot in [survey.thinnest, survey.thickest] {
    bath.tank.is_exposed(spot.face) and spot.nanometers == gauge.thickness(bath, spot.face)
  })
    and every face: Face {
      if bath.tank.is_exposed(face) {
        survey.thinnest.nanometers <= gauge.thickness(bath, face) <= survey.thickest.nanometers
      }
    }
}

spec fn exposes_nothing(bath: Bath) -> Bool {
  every face: Face { not bath.tank.is_exposed(face) }
}

spec fn exposes_loose_metal(bath: Bath) -> Bool {
  any face: Face { bath.tank.is_exposed(face) and not is_connected(bath, face) }
}

pub fn read(world: World) -> Readings {
  claim result.survey == gauge.survey(world.bath) and result.tally == gauge.tally(world.bath)
  claim result.progress == progress(world.bath) and result.seconds == world.clock.seconds()

  // The gauge can survey other extents too, so this says outright which one is reported.
  claim match result.survey {
    some(found) => is_true_of_exposed(found, world.bath)
    none => exposes_nothing(world.bath)
  }

  // The chart has each exposed face once and no other, in the outline's order, as thick as it is.
  claim every face: Face {
    result.samples.count(sample => sample.face == face)
      == if world.bath.tank.is_exposed(face) { 1 } else { 0 }
  }

  claim result.samples.map(sample => sample.face)
    == world.outline.map(point => point.face).filter(face => world.bath.tank.is_exposed(face))
  claim every sample in result.samples {
    sample.nanometers == gauge.thickness(world.bath, sample.face)
      and identical(sample.rate, world.cathode.growth[sample.face].rate)
  }

  claim if is_hiding(world.bath) {
    result.advice is :hidden | :switched_off | :spent | :loose
  } else {
    result.advice is not :hidden
  }

  // What stops the plating is named if it's so, and only then, with the most pressing first.
  spec is_on = world.bath.is_switched_on
  spec is_empty = exposes_nothing(world.bath)
  spec has_bars = any grains in world.bath.bars { grains > 0 }
  claim (result.advice is :empty) == (is_empty and not is_hiding(world.bath))
  claim (result.advice is :switched_off) == (not is_empty and not is_on)
  claim (result.advice is :spent) == (not is_empty and is_on and not has_bars)
  claim (result.advice is :loose) == (is_on and has_bars and exposes_loose_metal(world.bath))

  exposed = world.outline.filter(point => world.bath.tank.is_exposed(point.face))
  samples = exposed.map(point => Sample {
    face: point.face,
    nanometers: gauge.thickness(world.bath, point.face),
    rate: world.cathode.growth[point.face].rate,
  })

  prove every face: Face {
    exposed.count(point => point.face == face)
      == if world.bath.tank.is_exposed(face) { 1 } else { 0 }
  }

  Readings {
    survey: gauge.survey(world.bath),
    progress: progress(world.bath),
    tally: gauge.tally(world.bath),
    samples,
    advice: advise(world, exposed),
    seconds: world.clock.seconds(),
  }
}

pub fn progress(bath: Bath) -> Int {
  claim 0 <= result <= goal_nanometers
  claim every face: Face {
    if bath.tank.would_be_exposed(face) { result <= gauge.thickness(bath, face) }
  }

  // Short of the goal, it's just what some spot has. An empty tank has made none.
  claim if any face: Face { bath.tank.would_be_exposed(face) } {
    result == goal_nanometers or any face: Face {
      bath.tank.would_be_exposed(face) and gauge.thickness(bath, face) == result
    }
  } else {
    result == 0
  }

  min(gauge.survey(bath, extent: :whole)?.thinnest.nanometers else 0, goal_nanometers)
}

// The most pressing thing is named first.
fn advise(world: World, exposed: [Point]) -> Advice {
  proved require every face: Face {
    exposed.any(point => point.face == face) == world.bath.tank.is_exposed(face)
  }

  hides_thin_coat = gauge.survey(world.bath, extent: :hidden) is some(found)
    and found.thinnest.nanometers < goal_nanometers
  if exposed.is_empty() and hides_thin_coat { return :hidden }

  growth = exposed.map(point => world.cathode.growth[point.face])
  rates = growth.map(each => each.rate)
  (some(slowest), some(fastest)) = (rates.min(), rates.max()) else return :empty
  if not world.bath.is_switched_on { return :switched_off }
  if world.bath.bars.all(grains => grains == 0) { return :spent }
  if has_loose_metal(world.bath, exposed) { return :loose }
  if hides_thin_coat { return :hidden }
  if fastest < 5 { return :blocked }
  laggard = exposed.min_by(point => world.cathode.growth[point.face].rate)
  if laggard is some(point) and is_starved(world, point) { return :starved }
  if slowest < fastest * 0.035 { return :lopsided }
  if growth.any(each => each.strain > 0.1) { return :rough }
  if slowest < fastest * 0.45 { :uneven } else { :even }
}

fn has_loose_metal(bath: Bath, exposed: [Point]) -> Bool {
  proved require every face: Face {
    exposed.any(point => point.face == face) == bath.tank.is_exposed(face)
  }

  claim if bath.is_switched_on { result == exposes_loose_metal(bath) }

  exposed.any(point => not bath.tank.is_wired[grid.owner(point.face)])
}

fn is_starved(world: World, point: Point) -> Bool {
  world.bath.dissolved[point.outside] < starving_strength
}

// Shows a thickness such as "12.05 µm". It's rounded down, so the goal never shows until it's met.
pub fn microns(nanometers: Int) -> Text {
  "{nanometers / 1000}.{(nanometers % 1000 / 10).zero_pad(2)} µm"
}

expect microns(9_999) == "9.99 µm" and microns(12_050) == "12.05 µm"

pub fn clock(seconds: Size) -> Text { "{seconds / 60}:{(seconds % 60).zero_pad(2)}" }

expect clock(0) == "0:00" and clock(67) == "1:07" and clock(3_660) == "61:00"
