// The page: it keeps the world moving, and draws it on each frame.
import browser
import gpu
import graphics
import shading { vec2 }
import widgets/toasts
import widgets/tooltips
import ./chart { Chart }
import ./controls
import ./guide { Guide }
import ./late_click
import ./paint/picture
import ./panels { LogCaption, Masthead, TreeCard }
import ./record { Counts }
import ./record_panel { RecordPanel }
import ./report { Report }
import ./toolbar { Toolbar }
import ./world { Request, World }

var screen: HTMLCanvasElement? = none
var has_gpu: Bool? = none
var report: Report? = none

// This is only worked out while the record is shown.
var record_shown: (Counts, Chart)? = none

// A browser may take its GPU away, as after a long sleep, and then have none for a while.
task find_gpu {
  loop {
    @has_gpu = await gpu.start()
    if @has_gpu == true {
      await gpu.lost()
      @has_gpu = none
    }

    await sleep(2s)
  }
}

// Nothing of the forest is kept on the GPU, so it only waits while that's away.
task play {
  run while @screen is some(canvas)

  var world = World(1), last_frame = await Window.next_frame()
  loop {
    now = await Window.next_frame()

    // A hidden tab gets no frames, so the gap is limited.
    seconds = F32(min(now - last_frame, 100.0) / 1000.0)
    last_frame = now
    requests = controls.take_requests()
    if @has_gpu != true { continue }

    fit_to_window(edit world, canvas)
    handle_requests(edit world, requests)
    world.advance(seconds, controls.speed.factor)
    picture.draw(world, canvas)
    update_panels(world)
  }
}

fn fit_to_window(edit world: World, canvas: HTMLCanvasElement) {
  graphics.resize_to_display(canvas, most_pixels: 3_000_000)
  world.camera.resize(vec2(F32(canvas.client_width), F32(canvas.client_height)))
}

fn handle_requests(edit world: World, requests: [Request]) {
  for request in requests {
    if world.handle(request) is some(refusal) { toasts.show(refusal.text, duration: 2.5s) }
  }
}

fn update_panels(world: World) {
  fresh = Report.of(world)
  late_click.watch_button(fresh.can_undo)
  @report = fresh
  @record_shown = if controls.shows_record {
    (world.record.counts(world.forest), Chart.of(world.record, world.forest))
  } else {
    none
  }
}

view Page() {
  <main class="dark" on.keydown={controls.press_key(event)}>
    <canvas
      role="img"
      aria-label="A spruce forest at dusk, where swarms of bark beetles follow amber and blue scents."
      class.over-log={@report?.tree?.condition is some(:log | :stripped)}
      on.mount={@screen = element}
      on.pointerdown={controls.use_pointer(:press, event)}
      on.pointermove={controls.use_pointer(:move, event)}
      on.pointerup={controls.use_pointer(:lift, event)}
      on.pointercancel={controls.use_pointer(:cancel, event)}
      on.wheel={controls.turn_wheel(event)}
    ></canvas>
    if @has_gpu == false {
      <p class="panel no-gpu" role="alert">"This page needs WebGPU."</p>
    } else if @report is some(report) {
      match report.log {
        some(log) => <LogCaption log={log}/>
        none => <Masthead report={report}/>
      }
      if report.tree is some(tree) { <TreeCard tree={tree}/> }
      if @record_shown is some((counts, chart)) { <RecordPanel counts={counts} chart={chart}/> }
      <Toolbar log={report.log} can_undo={report.can_undo}/>
      if controls.sight is some(pixel) {
        <div class="sight" style.left="{pixel.x}px" style.top="{pixel.y}px"></div>
      }
    }
    if controls.shows_guide { <Guide/> }
    <toasts.ToastList/>
    <tooltips.Tooltips/>
  </main>
}
