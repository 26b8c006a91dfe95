// The buttons and sliders.
import icons { Icon }
import widgets/floating { Placement }
import widgets/tooltips
import ./exhibit
import ./world { Speed, Tool }

table tool_icon(tool: Tool) -> icons.Drawing {
  :dig   => icons.shovel
  :ditch => icons.pickaxe
  :dam   => icons.fence
  :core  => icons.test_tube
}

table tool_tip(tool: Tool) -> Str {
  :dig   => "Drag to dig a wallow. A wider one grows a higher dome."
  :ditch => "Drag across the bog to drain it."
  :dam   => "Drag along a ditch to block it."
  :core  => "Click to pull up a core and move the slice."
}

pub view Toolbar() {
  // Tips go beside a column of tools and under a row, and so never over a tool.
  var is_row = false

  task follow_layout {
    loop {
      @is_row = Window.matches_media("(max-width: 760px)")  // As in style.css.
      await Window.wait_for(["resize"])
    }
  }

  <div class="tools" role="group" aria-label="Tool">
    for tool in Tool.all {
      <button
        aria-pressed={exhibit.tool == tool}
        data-tip={tool_tip(tool)}
        on.click={exhibit.set_tool(tool)}
      >
        <Icon name={tool_icon(tool)}/>
        {tool.label}
      </button>
    }
    // A tip keeps the side that it opened on, so the key puts it away when the layout changes.
    <tooltips.Tooltips
      key={@is_row}
      placement={Placement { side: if @is_row { :bottom } else { :right }, align: :center, gap: 8 }}
      popup_class="tip"
    />
  </div>
}

pub view StartOver() {
  <div class="start-over" role="group" aria-label="Start over">
    <button class="small" on.click={exhibit.start_with_hollow()}>
      <Icon name={icons.rotate_ccw}/>
      "New hollow"
    </button>
    <button class="small" on.click={exhibit.start_with_meadow()}>
      <Icon name={icons.shovel}/>
      "Dig your own"
    </button>
  </div>
}

table speed_icon(speed: Speed) -> icons.Drawing {
  :paused => icons.pause
  :steady => icons.play
  :fast   => icons.fast_forward
}

pub view TimeControls() {
  <section class="time" aria-label="Time and weather">
    <p class="year">"Year {exhibit.year.with_commas()}"</p>
    <div class="segmented" role="group" aria-label="Speed">
      for speed in Speed.all {
        <button
          aria-label={speed.label}
          aria-pressed={exhibit.speed == speed}
          on.click={exhibit.set_speed(speed)}
        >
          <Icon name={speed_icon(speed)}/>
        </button>
      }
    </div>
    <label class="rain">
      "Rain"
      <input
        type="range"
        min="0"
        max="200"
        step="10"
        value={exhibit.rainfall}
        on.input={exhibit.set_rainfall(value)}
      />
    </label>
    <span class="rainfall">"{exhibit.rainfall}%"</span>
  </section>
}
