import browser
import ./drawing/scene
import ./rules/game { Game }
import ./rules/missions { missions }

fn paint_scenery(canvas: HTMLCanvasElement) {
  pen = canvas.get_context("2d") else return
  scene.draw_scenery(pen, missions[0].setup, 0)
}

fn paint_action(canvas: HTMLCanvasElement) {
  pen = canvas.get_context("2d") else return
  scene.draw_action(pen, Game(missions[0].setup))
}

view Page() {
  <main class="dark">
    <h1>"Throw Something, Drift Home"</h1>
    <div class="stage">
      <canvas
        id="scenery"
        width="1800"
        height="1200"
        aria-hidden="true"
        on.mount={paint_scenery(element)}
      ></canvas>
      <canvas
        id="action"
        width="1800"
        height="1200"
        role="img"
        aria-label="An astronaut adrift"
        on.mount={paint_action(element)}
      ></canvas>
    </div>
  </main>
}
