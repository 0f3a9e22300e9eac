// The notebook's two buttons, and the drawer that lists its entries.
import icons { Icon }
import widgets/dialog
import ../notebook/entry { Entry, Outcome }
import ../notebook/notebook
import ../readings { clock, microns }
import ../setup { Setup }
import ../verdict { rank_for }
import ./book
import ./controls
import ./frames
import ./orders
import ./sketch { Sketch }
import ./trouble { SaveAlert }

var is_open = false
var is_narrowed = false

action set_up(setup: Setup) {
  skip if running

  if frames.has_work {
    is_sure = await dialog.confirm(
      "Set up this rig?",
      detail: "It will take the place of your drawing, shields, wires and bars.",
      accept: "Replace mine",
      decline: "Keep mine",
      is_destructive: true,
    )
    if not is_sure { return }
  }

  controls.set_up(setup)
  @is_open = false
}

action remove(id: Text, title: Text) {
  skip if running

  is_sure = await dialog.confirm(
    "Remove this entry?",
    detail: "{title}. It can't be brought back.",
    accept: "Remove it",
    decline: "Keep it",
    is_destructive: true,
  )
  if is_sure { book.remove(id) }
}

pub view Notebook() {
  <div class="notebook-buttons">
    <button disabled={frames.silver.is_empty()} on.click={orders.send(:write_down)}>
      <Icon name={icons.pen_line}/>
      "Write it down"
    </button>
    <button on.click={@is_open = true}><Icon name={icons.notebook}/>"Notebook"</button>
  </div>
  if @is_open { <Drawer/> }
}

view Drawer() {
  live ids =
    notebook.newest_first(book.entries, only: if @is_narrowed { some(frames.silver) } else { none })

  <dialog.Sheet side={:right} class="notebook" aria-label="Notebook" on.close={@is_open = false}>
    <header>
      <h2>"Notebook"</h2>
      <button class="ghost icon" aria-label="Close" on.click={@is_open = false}>
        <Icon name={icons.x}/>
      </button>
    </header>
    <label>
      <input type="checkbox" role="switch" checked={edit @is_narrowed}/>
      "Only the silver that's in the tank"
    </label>
    <SaveAlert/>
    if book.complaint is some(text) { <p class="alert warning">{text}</p> }
    <div class="entries" tabindex="-1">
      if book.is_loading {
        <p class="empty">"Opening…"</p>
      } else if book.entries.is_empty() {
        <p class="empty">
          "Nothing here yet. Cover a pendant all over, or press “Write it down”, and that try is kept here."
        </p>
      } else if @ids.is_empty() {
        <p class="empty">"No entry has just the silver that's in the tank."</p>
      }
      <ul>
        for id in @ids row_height 138 {
          entry = book.entries.get(id) else continue
          <Row id={id} entry={entry} is_best={notebook.is_best(book.entries, id)}/>
        }
      </ul>
    </div>
  </dialog.Sheet>
}

fn words_for(outcome: Outcome) -> Text {
  match outcome {
    :verdict(evenness) => "{evenness}% even: {rank_for(evenness)}"
    :by_hand(progress) => "{progress}% of the goal"
  }
}

view Row(id: Str, entry: Entry, is_best: Bool) {
  facts = entry.facts
  knobs = facts.setup.knobs

  <li class="entry">
    <Sketch rig={facts.setup.rig}/>
    <div id="entry-{id}" class="facts">
      <h3>
        <span class="pendant">{facts.setup.design.label}</span>
        if is_best { <span class="badge success">"Best"</span> }
        if facts.is_hands_on { <span class="badge warning">"Hands-on"</span> }
      </h3>
      <p class="outcome">{words_for(facts.outcome)}</p>
      <p class="range muted">"{microns(facts.thinnest)} to {microns(facts.thickest)}"</p>
      <p class="figures muted">
        "{clock(facts.seconds)} · {facts.milligrams.with_commas()} mg · {knobs.volts().to_fixed(1)} V · {knobs.percent_air}% air"
      </p>
    </div>
    <div class="actions">
      <button class="small" aria-describedby="entry-{id}" on.click={set_up(facts.setup)}>
        "Set up"
      </button>
      <button
        class="small ghost"
        aria-describedby="entry-{id}"
        on.click={remove(id, "{facts.setup.design.label}, {words_for(facts.outcome)}")}
      >
        "Remove"
      </button>
    </div>
  </li>
}
