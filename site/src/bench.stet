// The workshop's live picture. Its handles repeat the labeled fields, for a pointer or a finger.
import browser
import ./draft { Draft }
import ./handle { Grip }
import ./paint/pen { keep_painted }
import ./paint/study { corner, size }
import ./preferences
import ./shape { Measure }
import ./vector { Vector }

const pixels = size * 2.0

pub view Bench(edit draft: Draft, has_handles: Bool) {
  var canvas: HTMLCanvasElement? = none
  var grip: Grip? = none

  task repaint {
    run while @canvas is not none
    restart on @draft.shape, @draft.glaze, preferences.chosen_coat

    await keep_painted(@canvas else return, pen => {
      study.paint(pen, @draft.shape, @draft.glaze, preferences.chosen_coat, pixels.x)
    })
  }

  fn take_hold(press: PointerEvent) {
    if press.button != 0 or @grip is not none { return }
    @grip = Grip.near(press.id, in_room(press), @draft.shape)
  }

  fn follow(move: PointerEvent) {
    if @grip is some(held) and held.pointer_id == move.id {
      @draft.set_field(held.part, "{held.number_at(in_room(move))}")
    }
  }

  fn let_go(pointer_id: Int) {
    if @grip?.pointer_id == pointer_id { @grip = none }
  }

  <div class="bench" role="img" aria-label="Your container, with the cat beside it for scale">
    <canvas width={pixels.x} height={pixels.y} on.mount={@canvas = element}></canvas>
    if has_handles {
      <svg
        viewBox="{corner.x} {corner.y} {size.x} {size.y}"
        on.pointerdown={take_hold(event)}
        on.pointermove={follow(event)}
        on.pointerup={let_go(event.id)}
        on.pointercancel={let_go(event.id)}
      >
        for i, rung in @draft.shape.profile().rungs key i {
          <line x1={rung.left} y1={rung.y} x2={rung.right} y2={rung.y}/>
        }
        for part in Measure.all {
          spot = handle.position_of(part, @draft.shape)
          <circle
            class="handle-{part.name}"
            class.held={@grip?.part == part}
            cx={spot.x}
            cy={spot.y}
            r="10"
          />
        }
      </svg>
    }
  </div>
}

fn in_room(event: PointerEvent) -> Vector {
  corner + Vector(event.x, event.y) * (size.x / event.width)
}
