// The tools, the choice of pendant, and the supply's knobs.
import icons { Icon }
import widgets/dialog
import widgets/shortcuts { Command }
import ../hand { Tool }
import ../knobs { Knobs, air_step, fewest_tenths, full_air, most_tenths }
import ../readings { Limits, clock }
import ../rig/designs { Design }
import ../setup { Setup }
import ./bench
import ./orders

pub var tool = Tool.move
pub var design = bench.kept.setup.design
var is_switched_on = true
pub var is_fast = false
var dialed = bench.kept.setup.knobs

pub live limits = Limits {
  is_voltage_lowest: @dialed.tenths_of_a_volt == fewest_tenths,
  is_air_full: @dialed.percent_air == full_air,
}

table label_of(tool: Tool) -> Str {
  :move   => "Move"
  :draw   => "Draw"
  :shield => "Shield"
  :erase  => "Erase"
  :wire   => "Wire"
}

table hint_for(tool: Tool) -> Str {
  :move   => "Drag a bar to move it, or tap it to turn it. Drag the solution to stir."
  :draw   => "Draw in silver. A line that ends where it began is filled in."
  :shield => "Draw plastic a little way off a greedy tip, and the current has to go round."
  :erase  => "Rub out silver and plastic. A stroke that reaches plastic first takes only plastic."
  :wire   => "Tap silver to clip a wire on, or tap a clip to take it off."
}

action hang(design: Design, has_work: Bool) {
  skip if running

  if has_work {
    is_sure = await dialog.confirm(
      "Start over with {design.label}?",
      detail: "Your drawing, shields and wires will go, and the bars will be put back.",
      accept: "Start over",
      decline: "Keep mine",
      is_destructive: true,
    )
    if not is_sure { return }
  }

  @design = design
  @tool = if design == :blank { :draw } else { :move }
  orders.send(:hang(design))
}

pub fn set_up(setup: Setup) {
  (@design, @dialed) = (setup.design, setup.knobs)
  orders.send(:set_up(setup))
}

fn turn(to: Knobs) {
  @dialed = to
  orders.send(:turn(to))
}

fn set_supply(is_on: Bool) {
  @is_switched_on = is_on
  orders.send(:set_supply(is_on))
}

pub type Action = pick(Tool) | undo | switch_supply | fast_forward | strip

fn key_for(tool: Tool) -> Text { "{Int(tool) + 1}" }

pub live commands = Tool.all.map(each => Command {
  id: Action.pick(each),
  label: label_of(each),
  keys: key_for(each),
})
  + [
    Command { id: Action.undo, label: "Undo the last stroke", keys: "mod+z" },
    Command { id: Action.switch_supply, label: "Switch the supply on or off", keys: "p" },
    Command { id: Action.fast_forward, label: "Fast forward", keys: "f" },
    Command { id: Action.strip, label: "Strip the coat", keys: "s" },
  ]

pub fn run(chosen: Action) {
  match chosen {
    :pick(picked) => @tool = picked
    :undo => orders.send(:undo)
    :switch_supply => set_supply(not @is_switched_on)
    :fast_forward => @is_fast = not @is_fast
    :strip => orders.send(:strip)
  }
}

pub view Designs(has_work: Bool) {
  <div class="segmented" role="group" aria-label="Pendant">
    for each in Design.all {
      <button aria-pressed={@design == each} on.click={hang(each, has_work)}>{each.label}</button>
    }
  </div>
}

pub view Tools(can_undo: Bool) {
  <div class="segmented" role="group" aria-label="Tool">
    for each in Tool.all {
      <button
        aria-pressed={@tool == each}
        data-tip={label_of(each)}
        data-tip-keys={key_for(each)}
        on.click={@tool = each}
      >
        match each {
          :move => <Icon name={icons.hand}/>
          :draw => <Icon name={icons.pencil}/>
          :shield => <Icon name={icons.shield}/>
          :erase => <Icon name={icons.eraser}/>
          :wire => <Icon name={icons.cable}/>
        }
        {label_of(each)}
      </button>
    }
  </div>
  <button
    disabled={not can_undo}
    data-tip="Undo the last stroke"
    data-tip-keys="Ctrl+Z"
    on.click={run(:undo)}
  >
    <Icon name={icons.undo_2}/>
    "Undo"
  </button>
  <p class="hint muted">{hint_for(@tool)}</p>
}

pub view Supply(seconds: Size) {
  <section class="supply" aria-label="Supply">
    <div class="switches">
      <label>
        <input
          type="checkbox"
          role="switch"
          checked={@is_switched_on}
          on.change={set_supply(checked)}
        />
        "Supply"
      </label>
      <label><input type="checkbox" role="switch" checked={edit @is_fast}/>"Fast forward"</label>
      <b
        id="clock"
        role="timer"
        aria-label="Time plated"
        data-tip="How long this coat has been plated"
      >
        {clock(seconds)}
      </b>
    </div>
    <div class="knob">
      <label for="voltage">"Voltage"</label>
      <input
        id="voltage"
        type="range"
        min="{fewest_tenths}"
        max="{most_tenths}"
        value={@dialed.tenths_of_a_volt}
        on.input={turn(Knobs { ..@dialed, tenths_of_a_volt: value })}
      />
      <span class="number">"{@dialed.volts().to_fixed(1)} V"</span>
    </div>
    <div class="knob">
      <label for="air">"Air"</label>
      <input
        id="air"
        type="range"
        min="0"
        max="{full_air}"
        step="{air_step}"
        value={@dialed.percent_air}
        on.input={turn(Knobs { ..@dialed, percent_air: value })}
      />
      <span class="number">"{@dialed.percent_air}%"</span>
    </div>
    <button class="primary" on.click={run(:strip)}>"Strip the coat and try again"</button>
  </section>
}
