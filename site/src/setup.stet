// All that a try begins from.
import bytes { Bytes }
import ./knobs { Knobs }
import ./rig/designs { Design }
import ./rig/rig { Rig }

// `design` is the pendant that the rig began as, whose button is lit.
pub data Setup { design: Design, rig: Rig, knobs: Knobs }
pub Setup is Bytes

pub fn Setup.new(design: Design, knobs: Knobs = Knobs {}) -> Setup {
  Setup { design, rig: Rig(design), knobs }
}
