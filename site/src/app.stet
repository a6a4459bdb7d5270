// The page. It keeps the chip running, and draws it on each frame.
import browser
import gpu
import graphics
import ./picture/scene
import ./rules/chip { Feed }
import ./rules/experiment { Experiment }
import ./rules/layouts { Layout }

var screen: HTMLCanvasElement? = none
var has_gpu: Bool? = none
var is_paused = Window.matches_media("(prefers-reduced-motion: reduce)")
var experiment = opening()

fn opening() -> Experiment {
  var first = Experiment(Layout.delta.plan(), Feed { spacing: 42, glazes: 3 })
  first.run(300 * 42)
  first
}

// A browser may take its GPU away, as after a long sleep, and then have none for a while.
task find_gpu {
  loop {
    @has_gpu = await gpu.start()
    if @has_gpu == true {
      await gpu.lost()
      @has_gpu = none
    }

    await sleep(2s)
  }
}

task play {
  run while @has_gpu == true and @screen is some(canvas)

  loop {
    _ = await Window.next_frame()
    if not @is_paused { @experiment.run(1) }
    graphics.resize_to_display(canvas)
    scene.draw(canvas, @experiment, 26)
  }
}

view Page() {
  <main>
    <canvas
      role="img"
      aria-label="Channels of oil in a glass plate"
      on.mount={@screen = element}
    ></canvas>
    if @has_gpu == false {
      <p role="alert">"This page needs a browser that has WebGPU."</p>
    }
  </main>
}
