// The canvas.
import browser
import ./picture { Scene }
import ./session
import ./stage { Stage }

const narrow_screen = "(max-width: 700px)"

var is_upright = Window.matches_media(narrow_screen)
live stage = Stage(session.setup.span, @is_upright)

task follow_window {
  loop {
    await Window.wait_for(["resize"])
    @is_upright = Window.matches_media(narrow_screen)
  }
}

fn animate(canvas: HTMLCanvasElement) {
  pen = canvas.get_context("2d") else return
  is_still = Window.matches_media("(prefers-reduced-motion: reduce)")
  loop {
    now = await Window.next_frame()
    scale = fit(canvas)
    pen.set_transform(scale, 0, 0, scale, 0, 0)
    picture.draw(
      pen,
      Scene { stage: @stage, game: session.game },
      if is_still { 0.0 } else { now / 1000.0 },
    )
  }
}

// Gives the canvas a pixel for each of the screen's, and returns how many that is to a stage unit.
fn fit(canvas: HTMLCanvasElement) -> F64 {
  scale = F64(canvas.client_width) * window.device_pixel_ratio / @stage.width()
  width = (@stage.width() * scale).to_int_clamped(1, 8000)
  height = (@stage.height() * scale).to_int_clamped(1, 8000)
  if canvas.width != width or canvas.height != height {
    canvas.width = width
    canvas.height = height
  }

  scale
}

pub view Board() {
  <canvas
    role="img"
    aria-label="The ice bridge"
    style.aspect-ratio="{@stage.width()} / {@stage.height()}"
    on.mount={await animate(element)}
  ></canvas>
}
