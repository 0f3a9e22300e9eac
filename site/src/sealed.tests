import ./jeweler { shielded_careful_star }
import ./setup { Setup }

test "a setup reads back to the bit, and not at all once any byte is damaged" (
  place: u32,
  flip: u8,
) {
  set_time_limit(2m)
  setup = shielded_careful_star().setup()
  var sealed = seal(setup)
  expect sealed.open<Setup>() == setup

  sealed.contents[Int(place) * 7919 % sealed.contents.size] ^= flip
  expect (sealed.open<Setup>() is none) == (flip != 0)
}
