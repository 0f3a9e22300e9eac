// What claims say about the world before and after something is done to it.
part of world

// ## Leaving it untouched

// Nothing has changed, except perhaps what an undo would go back to. The coat, "Hands-on", the
// question before starting over and what's saved are all as they were.
pub spec fn is_untouched(before: World, after: World) -> Bool {
  identical(after, World { ..before, history: after.history })
}

// Until a gesture changes a cell, edge, wire or bar, it leaves no trace.
pub spec fn is_untouched_unless_rig_changes(before: World, after: World) -> Bool {
  is_as_pressed =
    before.history.before_gesture is not some(pressed) or after.rig.looks_like(pressed.rig)
  if is_as_pressed and after.rig.looks_like(before.rig) { is_untouched(before, after) }
}

// Once the clock has started, whatever could change how the coat grows makes the try hands-on.
pub spec fn is_untouched_or_hands_on(before: World, after: World) -> Bool {
  before.clock.steps == 0 or after.clock.is_hands_on or is_untouched(before, after)
}

// ## Keeping its records

// The clock shows the same time. The try becomes hands-on just if the jeweler has stepped in, and
// that had started.
pub spec fn marks_hands_on_just_if(before: World, after: World, has_stepped_in: Bool) -> Bool {
  (was, now) = (before.clock, after.clock)
  now.steps == was.steps
    and now.is_hands_on == (was.is_hands_on or (has_stepped_in and was.steps > 0))
}

// The gesture is over. It's the stroke to undo if it changed the rig, and if not, the last one is.
pub spec fn remembers_last_stroke(before: World, after: World) -> Bool {
  (was, now) = (before.history, after.history)
  is_stroke = was.before_gesture is some(pressed) and not after.rig.looks_like(pressed.rig)
  now.before_gesture is none
    and identical(now.before_stroke, if is_stroke { was.before_gesture } else { was.before_stroke })
}
