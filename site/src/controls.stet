// The buttons and sliders.
import icons { Icon }
import ./exhibit
import ./world { Speed }

table speed_icon(speed: Speed) -> icons.Drawing {
  :paused => icons.pause
  :steady => icons.play
  :fast   => icons.fast_forward
}

pub view TimeControls() {
  <section class="time" aria-label="Time and weather">
    <p class="year">"Year {exhibit.year.with_commas()}"</p>
    <div class="segmented" role="group" aria-label="Speed">
      for speed in Speed.all {
        <button
          aria-label={speed.label}
          aria-pressed={exhibit.speed == speed}
          on.click={exhibit.set_speed(speed)}
        >
          <Icon name={speed_icon(speed)}/>
        </button>
      }
    </div>
    <label class="rain">
      "Rain"
      <input
        type="range"
        min="0"
        max="200"
        step="10"
        value={exhibit.rainfall}
        on.input={exhibit.set_rainfall(value)}
      />
    </label>
    <span class="rainfall">"{exhibit.rainfall}%"</span>
  </section>
}
