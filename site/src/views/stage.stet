// The canvases, and the loop that runs the game.
import browser
import vectors { vec2 }
import ../rules/station { field_width }
import ../rules/units { Point }
import ../drawing/scene
import ../play

// A hidden tab gets no frames, so a longer gap between two counts as this many milliseconds.
const longest_frame = 250.0

fn paint_scenery(canvas: HTMLCanvasElement) {
  pen = canvas.get_context("2d") else return
  scene.draw_scenery(pen, play.mission.setup, play.mission_index)
}

fn keep_scenery_painted(canvas: HTMLCanvasElement) {
  paint_scenery(canvas)

  // The browser wipes a canvas when its graphics process restarts.
  canvas.on_contextrestored(_ => paint_scenery(canvas))
}

fn animate(canvas: HTMLCanvasElement) {
  pen = canvas.get_context("2d") else return
  var last_frame = await Window.next_frame()
  loop {
    scene.draw_action(pen, play.session, play.forecast, play.traces)
    now = await Window.next_frame()
    play.advance(min(now - last_frame, longest_frame) / 1000.0)
    last_frame = now
  }
}

fn point_under(event: PointerEvent) -> Point {
  vec2(event.x, event.y) * (field_width / event.width)
}

pub view Stage() {
  <div class="stage">
    <canvas
      id="scenery"
      key={play.mission_index}
      width="1800"
      height="1200"
      aria-hidden="true"
      on.mount={keep_scenery_painted(element)}
    ></canvas>
    <canvas
      id="action"
      width="1800"
      height="1200"
      role="img"
      aria-label="The astronaut, her tools and the station"
      on.pointerdown={if event.button == 0 { play.start_drag(event.id, point_under(event)) }}
      on.pointermove={play.drag(event.id, point_under(event))}
      on.pointerup={play.end_drag(event.id)}
      on.pointercancel={play.end_drag(event.id)}
      on.mount={await animate(element)}
    ></canvas>
  </div>
}
