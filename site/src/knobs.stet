// Where the voltage and the air are set.

pub const fewest_tenths = 7
pub const most_tenths = 40
pub const full_air = 100
pub const air_step = 5

pub type Tenths = Int where fewest_tenths <= it <= most_tenths
pub type Air = Int where 0 <= it <= full_air and it % air_step == 0

pub data Knobs { tenths_of_a_volt: Tenths = 20, percent_air: Air = 0 }

pub fn Knobs.volts(self) -> F64 { F64(@tenths_of_a_volt) / 10 }

// It runs from 0 to 1.
pub fn Knobs.air(self) -> F64 { F64(@percent_air) / full_air }
