// The yard's canvas, which is played by keys.stet and pointer.stet, and drawn by painting.stet.
import browser
import ./keys
import ./painting
import ./pointer

pub view Stage() {
  <canvas
    id="yard"
    role="application"
    tabindex="0"
    aria-label="The yard. Aim with the arrow keys, and toss with Space."
    on.keydown={keys.press(event, is_in_yard: true)}
    on.pointerdown={pointer.press(event)}
    on.mousedown={pointer.count_click(event)}
    on.pointermove={pointer.move(event)}
    on.pointerup={pointer.release(event)}
    on.pointercancel={pointer.abandon(event)}
    on.pointerleave={pointer.abandon(event)}
    on.mount={painting.begin(element)}
  ></canvas>
}
