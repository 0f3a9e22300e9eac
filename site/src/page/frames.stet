// Runs the world on the page. It steps it 60 times a second, and shows it on each frame.
import browser
import ../hand { Hand }
import ../notebook/entry { Silver }
import ../picture/likeness { Likeness }
import ../picture/loupe { Loupe }
import ../picture/scene { Scene }
import ../readings { Readings }
import ../verdict { Judge }
import ../world { World, step_seconds }
import ./bench
import ./controls
import ./goal
import ./orders { obey }
import ./stage { End }

const fast_forward = 3
const reading_gap_ms = 120

// A hidden tab gets no frames, and mustn't make up all that time when it's shown again.
const most_steps_per_frame = 4

// Frames come a little early or late. If their time ran out just as a step was due, then at 60 a
// second some would get no step and others two. So this much of a step is kept in hand, from the
// start and after a long gap.
const slack_steps = 0.25

// What the rest of the page shows of the world.
pub var latest: Readings? = none
pub var has_work = bench.kept.is_altered
pub var can_undo = false
pub var silver: Silver = []

task play {
  var world = World.resume(bench.kept.setup, bench.kept.is_altered)
  var hand = Hand(), judge = Judge(), loupes = [Loupe(), Loupe()]
  var drawn = Likeness(world)
  var last_frame = await Window.next_frame(), last_reading = 0.0
  var unspent = slack_steps * step_seconds
  loop {
    now = await Window.next_frame()
    for order in orders.take_all() { obey(order, edit world, edit hand, controls.tool) }
    (@has_work, @can_undo) = (world.is_altered, world.can_undo())

    // This can't wait for a reading, or new silver would be shown with the old one's best.
    @silver = world.rig.metal.cells()

    // Steps are all the same length, so what's left of a frame's time goes to the next.
    unspent += (now - last_frame) / 1000
    unspent = min(unspent, (most_steps_per_frame + slack_steps) * step_seconds)
    last_frame = now
    while unspent >= step_seconds {
      if step(edit world, edit hand, edit judge, edit loupes) { last_reading = now }
      unspent -= step_seconds
    }

    if @latest is none or now - last_reading >= reading_gap_ms {
      @latest = readings.read(world)
      last_reading = now
    }

    if stage.has_gpu == true {
      drawn.follow(world)
      stage.draw(Scene(world, drawn, hand, controls.tool, @latest?.survey), loupes)
    }
  }
}

// Returns whether there was a verdict, which comes with a reading of its own.
fn step(edit world: World, edit hand: Hand, edit judge: Judge, edit loupes: [Loupe; 2]) -> Bool {
  hand.step(edit world)
  var has_verdict = false
  for _ in 0..if controls.is_fast { fast_forward } else { 1 } {
    evenness = judge.step(edit world) else continue
    goal.announce(world, evenness)
    @latest = readings.read(world)
    has_verdict = true
  }

  if @latest?.survey is some(survey) {
    loupes[Int(End.thinnest)].follow(world, survey.thinnest, step_seconds)
    loupes[Int(End.thickest)].follow(world, survey.thickest, step_seconds)
  }

  has_verdict
}
