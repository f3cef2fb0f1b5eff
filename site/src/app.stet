// A puzzle about fitting folding furniture, and the people who use it, into twenty squares.
import widgets/tooltips
import ./views/brief { Brief }
import ./views/timeline { Timeline }
import ./dragging
import ./keys
import ./views/stage { Stage }
import ./views/tray { Tray }

view Page() {
  <main
    class="light page"
    on.keydown={keys.press(event)}
    on.pointermove={dragging.follow(event)}
    on.pointerup={dragging.drop(event)}
    on.pointercancel={dragging.cancel()}
  >
    <header class="masthead"><h1>"The Fold Away Apartment"</h1></header>
    <Tray/>
    <Stage/>
    <Brief/>
    <Timeline/>
    <tooltips.Tooltips/>
  </main>
}
