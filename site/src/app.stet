// The page. It keeps the experiment running, and draws it on each frame.
import browser
import gpu
import graphics
import icons { Icon }
import widgets/tooltips
import ./aim
import ./captions
import ./chart
import ./controls
import ./hand
import ./help
import ./picture/scene { Scene }
import ./plate_keys
import ./rules/chip { Chip }
import ./rules/experiment { Experiment }
import ./rules/survey { Trial }
import ./saving
import ./studio
import ./surveyor
import ./wheel

// After the opening one, only the layouts' buttons, Surprise and the chart's entries put a new chip
// and tile on the plate. A trial's chip isn't on it until it's chosen.
claim never uses Chip.new except [controls.Layouts, hand.invent, studio.opening, Trial.run]
claim never uses hand.invent except [controls.Layouts, help.hear]
claim never uses Experiment.choose_entry except [chart.Entries]

// Only the page's handlers save, so a tab that's left running can't overwrite another's work.
claim never uses Storage.set except [Page]

// Every save goes by way of the one function that notes a refusal.
claim never uses Storage.set except [saving.save]

var screen: HTMLCanvasElement? = none
var has_gpu: Bool? = none

// A browser may take its GPU away, as after a long sleep, and then have none for a while.
task find_gpu {
  loop {
    @has_gpu = await gpu.start()
    if @has_gpu == true {
      await gpu.lost()
      @has_gpu = none
    }

    await sleep(2s)
  }
}

task play {
  run while @has_gpu == true and @screen is some(canvas)

  var scene = Scene()
  var last_frame = await Window.next_frame()
  loop {
    now = await Window.next_frame()

    // A hidden tab gets no frames, so the gap is limited.
    seconds = min(now - last_frame, 50.0) / 1000.0
    last_frame = now
    ticks = studio.advance(seconds)
    scene.advance(studio.experiment.chip.channels, F32(seconds), ticks)
    graphics.resize_to_display(canvas)
    scene.draw(canvas, studio.experiment, studio.row_beats, studio.rows_back, aim.cursor_now())
  }
}

view Page() {
  <main
    class="dark"
    on.keydown={help.hear(event)}
    on.pointermove={hand.catch_missed_release(event)}
  >
    <header>
      <hgroup>
        <h1>"Drops That Block the Way"</h1>
        <p>"Each drop takes the faster branch, and slows it for those behind."</p>
      </hgroup>
      <controls.Layouts/>
    </header>
    <div class="bench">
      <canvas
        role="application"
        tabindex="0"
        aria-label="Drops of glaze run through channels in a glass plate, and are printed in rows on a tile."
        on.mount={@screen = element}
        on.pointerdown={hand.press(event)}
        on.pointermove={hand.move(event)}
        on.pointerup={hand.lift(event)}
        on.pointercancel={hand.let_go()}
        on.wheel={wheel.turn(event)}
        on.pointerleave={hand.leave(event)}
        on.keydown={plate_keys.hear(event)}
        on.blur={hand.stop_walking()}
      ></canvas>
      <p class="keys">
        "Arrows move from peg to peg, and with Shift they use the tool. Page Up looks back."
      </p>
      if studio.rows_back > 0.0 {
        <button class="primary latest" on.click={studio.show_latest()}>
          "Back to the latest rows"
        </button>
      }
      if @has_gpu == false {
        <p role="alert">"This page needs a browser that has WebGPU."</p>
      }
    </div>
    <captions.Captions/>
    if surveyor.is_open { <chart.Chart/> }
    <footer>
      <controls.Tools/>
      <controls.Dials/>
      <div class="tools">
        <chart.Toggle/>
        <controls.Playback/>
        <controls.Sound/>
        <button class="ghost icon" aria-label="Help" data-tip="How it works" on.click={help.open()}>
          <Icon name={icons.circle_help}/>
        </button>
      </div>
    </footer>
    <help.Explanation/>
    <tooltips.Tooltips/>
  </main>
}
