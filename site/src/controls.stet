// The buttons and sliders round the picture.
import icons { Icon }
import ./chimes
import ./hand
import ./rules/layouts { Layout }
import ./studio { Speed }
import ./tools { Tool }
import ./wording { in_seconds }

pub view Layouts() {
  <div class="segmented" role="group" aria-label="Layouts">
    for layout in Layout.all {
      <button
        aria-pressed={studio.experiment.plan == layout.plan()}
        on.click={hand.start_over(layout)}
      >
        {layout.title}
      </button>
    }
    <button on.click={hand.invent()}><Icon name={icons.dices}/>"Surprise"</button>
  </div>
}

pub view Tools() {
  <div class="tools">
    <div class="segmented" role="group" aria-label="Tools">
      for tool in Tool.all {
        <button aria-pressed={hand.tool == tool} on.click={hand.pick_up(tool)}>
          match tool {
            :draw => <Icon name={icons.pencil}/>
            :pinch => <Icon name={icons.fold_vertical}/>
            :widen => <Icon name={icons.unfold_vertical}/>
            :erase => <Icon name={icons.eraser}/>
          }
          {tool.title}
        </button>
      }
    </div>
    <button
      class="ghost icon"
      aria-label="Undo"
      data-tip="Undo"
      disabled={not studio.experiment.can_undo()}
      on.click={hand.undo()}
    >
      <Icon name={icons.undo_2}/>
    </button>
    <button
      class="ghost icon"
      aria-label="Redo"
      data-tip="Redo"
      disabled={not studio.experiment.can_redo()}
      on.click={hand.redo()}
    >
      <Icon name={icons.redo_2}/>
    </button>
  </div>
}

pub view Dials() {
  live feed = studio.experiment.feed

  <div class="dials">
    <label>
      <span>"Spacing" <output id="spacing">{in_seconds(@feed.spacing)}</output></span>
      <input
        type="range"
        aria-label="Spacing"
        min="12"
        max="72"
        value={@feed.spacing}
        on.input={studio.set_spacing(value)}
      />
    </label>
    <button
      class="ghost"
      aria-pressed={studio.wanders}
      data-tip="Nudge the spacing now and then"
      on.click={studio.toggle_wander()}
    >
      "Wander"
    </button>
    <label class="short">
      <span>"Glazes" <output id="glazes">"{@feed.glazes}"</output></span>
      <input
        type="range"
        aria-label="Glazes"
        min="1"
        max="5"
        value={@feed.glazes}
        on.input={studio.set_glazes(value)}
      />
    </label>
    <label>
      <span>"Row" <output id="row">"{studio.row_beats} drops"</output></span>
      <input
        type="range"
        aria-label="Row"
        min="12"
        max="60"
        value={studio.row_beats}
        on.input={studio.set_row_beats(value)}
      />
    </label>
    <button
      class="ghost"
      aria-pressed={studio.fits_rows}
      data-tip="Fit the rows to the repeat"
      on.click={studio.toggle_fit()}
    >
      "Fit"
    </button>
  </div>
}

pub view Playback() {
  <div class="segmented" role="group" aria-label="Speed">
    <button aria-label="Pause" aria-pressed={studio.is_paused} on.click={studio.toggle_pause()}>
      <Icon name={icons.pause}/>
    </button>
    for speed in Speed.all {
      <button
        aria-pressed={studio.speed == speed and not studio.is_paused}
        on.click={studio.set_speed(speed)}
      >
        "{speed.times}×"
      </button>
    }
  </div>
}

pub view Sound() {
  <button
    class="ghost icon"
    aria-label="Sound"
    aria-pressed={chimes.is_on}
    data-tip="Hear the arrivals"
    on.click={chimes.toggle()}
  >
    <Icon name={if chimes.is_on { icons.volume_2 } else { icons.volume_x }}/>
  </button>
}
