// A puzzle about fitting folding furniture, and the people who use it, into twenty squares.
import icons { Icon }
import widgets/tabs
import widgets/tooltips
import ./dragging
import ./keys
import ./playback
import ./views/brief { Brief }
import ./views/chapter_tabs { ChapterTabs }
import ./views/dialogs
import ./views/stage { Stage }
import ./views/timeline { Timeline }
import ./views/tray { PieceInTheAir, Tray }

view Page() {
  var shows_help = false

  <main
    class="light page"
    on.keydown={keys.press(event)}
    on.pointermove={dragging.follow(event)}
    on.pointerup={dragging.drop(event)}
    on.pointercancel={dragging.cancel()}
  >
    <header class="masthead">
      <hgroup>
        <h1>"The Fold Away Apartment"</h1>
        <p>"Twenty squares, and another roommate on the way."</p>
      </hgroup>
      <ChapterTabs/>
      <button
        class="icon ghost"
        aria-label="How to play"
        data-tip="How to play"
        on.click={@shows_help = true}
      >
        <Icon name={icons.circle_question_mark}/>
      </button>
    </header>
    <tabs.Panel id="chapter" class="board">
      <Tray/>
      <Stage/>
      <Brief/>
      <Timeline/>
    </tabs.Panel>
    if @shows_help {
      <dialogs.Help on.close={@shows_help = false}/>
    } else if playback.has_verdict {
      <dialogs.Verdict/>
    }
    <PieceInTheAir/>
    <tooltips.Tooltips/>
  </main>
}
