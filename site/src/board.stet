// The canvas, and what's under the pointer on it.
import browser
import ./picture
import ./presses
import ./previews
import ./scene { Scene }
import ./session
import ./spots { Target, target_at }
import ./stage { Point, Stage }
import ./words

const narrow_screen = "(max-width: 700px)"

var is_upright = Window.matches_media(narrow_screen)
live stage = Stage(session.setup.span, @is_upright)

task follow_window {
  loop {
    await Window.wait_for(["resize"])
    @is_upright = Window.matches_media(narrow_screen)
  }
}

fn animate(canvas: HTMLCanvasElement) {
  pen = canvas.get_context("2d") else return
  is_still = Window.matches_media("(prefers-reduced-motion: reduce)")
  loop {
    now = await Window.next_frame()
    scale = fit(canvas)
    pen.set_transform(scale, 0, 0, scale, 0, 0)
    scene = Scene {
      stage: @stage,
      game: session.game,
      choices: session.choices,
      preview: session.preview,
      motion: session.current_motion(),
    }

    picture.draw(pen, scene, if is_still { 0.0 } else { now / 1000.0 })
  }
}

// Gives the canvas a pixel for each of the screen's, and returns how many that is to a stage unit.
fn fit(canvas: HTMLCanvasElement) -> F64 {
  scale = F64(canvas.client_width) * window.device_pixel_ratio / @stage.width()
  width = (@stage.width() * scale).to_int_clamped(1, 8000)
  height = (@stage.height() * scale).to_int_clamped(1, 8000)
  if canvas.width != width or canvas.height != height {
    canvas.width = width
    canvas.height = height
  }

  scale
}

fn target_of(event: PointerEvent) -> Target? {
  // A finger is still heard after it has slid off the picture.
  if not (0.0 <= event.x <= event.width and 0.0 <= event.y <= event.height) { return none }
  scale = @stage.width() / event.width
  target_at(@stage, session.game, Point(event.x * scale, event.y * scale))
}

pub view Board() {
  var is_on_walker = false

  fn hover(event: PointerEvent) {
    target = target_of(event)
    @is_on_walker = target is some(:walker(_))
    presses.point_at(event, if target is some(:place(place)) { place } else { none })
  }

  // It takes two elements. An image isn't a control, so the click goes on the div, and the buttons
  // below do the same for the keyboard. But the div can't have on.pointerdown as well as
  // on.pointermove, or it would capture the pointer.
  <div
    role="presentation"
    class.pointing={@is_on_walker or previews.pointed_among(session.choices) is not none}
    on.mousedown={presses.hold_focus(event)}
    on.click={presses.click_picture(event, target_of(event))}
    on.pointermove={hover(event)}
    on.pointerleave={presses.point_at(event, none)}
  >
    // While another mouse button is held, a press sends on.mousedown and no on.pointerdown.
    <canvas
      role="img"
      aria-label="The ice bridge. {words.survey(session.setup.span, session.game)}"
      style.aspect-ratio="{@stage.width()} / {@stage.height()}"
      on.mount={await animate(element)}
      on.pointerdown={presses.begin_in_picture(target_of(event))}
      on.mousedown={presses.go_on_in_picture(target_of(event))}
      on.pointerup={presses.go_on_in_picture(target_of(event))}
    ></canvas>
  </div>
}
