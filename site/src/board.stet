// The canvas, and what pointing at it does.
import browser
import ./picture
import ./presses
import ./previews
import ./scene { Scene }
import ./session
import ./spots { Target, target_at }
import ./stage { Point, Stage }
import ./words

const narrow_screen = "(max-width: 700px)"

var is_upright = Window.matches_media(narrow_screen)
live stage = Stage(session.setup.span, @is_upright)

task follow_window {
  loop {
    await Window.wait_for(["resize"])
    @is_upright = Window.matches_media(narrow_screen)
  }
}

fn animate(canvas: HTMLCanvasElement) {
  pen = canvas.get_context("2d") else return
  is_still = Window.matches_media("(prefers-reduced-motion: reduce)")
  loop {
    now = await Window.next_frame()
    scale = fit(canvas)
    pen.set_transform(scale, 0, 0, scale, 0, 0)
    scene = Scene {
      stage: @stage,
      game: session.game,
      choices: session.choices,
      preview: session.preview,
      motion: session.current_motion(),
    }

    picture.draw(pen, scene, if is_still { 0.0 } else { now / 1000.0 })
  }
}

// Gives the canvas a pixel for each of the screen's, and returns how many that is to a stage unit.
fn fit(canvas: HTMLCanvasElement) -> F64 {
  scale = F64(canvas.client_width) * window.device_pixel_ratio / @stage.width()
  width = (@stage.width() * scale).to_int_clamped(1, 8000)
  height = (@stage.height() * scale).to_int_clamped(1, 8000)
  if canvas.width != width or canvas.height != height {
    canvas.width = width
    canvas.height = height
  }

  scale
}

fn target_of(event: PointerEvent) -> Target? {
  // A finger is still heard after it has slid off the picture.
  if not (0.0 <= event.x <= event.width and 0.0 <= event.y <= event.height) { return none }
  scale = @stage.width() / event.width
  target_at(@stage, session.game, Point(event.x * scale, event.y * scale))
}

// The browser reports a click wherever on the canvas a press began and ended. It counts only if all
// of its events were on the same thing.
var pressed: Target? = none

fn follow_press(event: PointerEvent) {
  if target_of(event) != @pressed { @pressed = none }
}

fn pick_or_step(event: PointerEvent) {
  follow_press(event)
  match @pressed {
    some(:walker(walker)) => session.choose(walker)
    some(:place(place)) => presses.click(event, place)
    none => {}
  }
}

pub view Board() {
  var is_on_walker = false

  fn hover(event: PointerEvent) {
    target = target_of(event)
    @is_on_walker = target is some(:walker(_))
    presses.point_at(event, if target is some(:place(place)) { place } else { none })
  }

  // The buttons below the canvas do all of this for the keyboard.
  <div
    role="presentation"
    class.pointing={@is_on_walker or previews.pointed_among(session.choices) is not none}
    on.mousedown={presses.hold_focus(event)}
    on.click={pick_or_step(event)}
    on.pointermove={hover(event)}
    on.pointerleave={presses.point_at(event, none)}
  >
    // On the div, on.pointerdown would capture the pointer.
    <canvas
      role="img"
      aria-label="The ice bridge. {words.survey(session.setup.span, session.game)}"
      style.aspect-ratio="{@stage.width()} / {@stage.height()}"
      on.mount={await animate(element)}
      on.pointerdown={@pressed = target_of(event)}
      on.mousedown={follow_press(event)}
      on.pointerup={follow_press(event)}
    ></canvas>
  </div>
}
