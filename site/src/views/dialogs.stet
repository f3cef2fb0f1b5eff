// The verdict at the end of a day, and the instructions.
import widgets/dialog
import widgets/shortcuts
import ../game
import ../hand
import ../keys
import ../playback
import ../story/words
import ./brief
import ./chapter_tabs { Stars }

pub view Verdict() {
  live stars = game.score.stars()

  <dialog.Dialog
    class="verdict"
    aria-label="The end of the day"
    on.close={playback.dismiss_verdict()}
  >
    <Stars count={@stars}/>
    <h2>{words.verdict(@stars)}</h2>
    <brief.Goals/>
    if @stars >= 2 and game.chapter.next() is none {
      <p>"Five people live on twenty squares, and nobody else is coming. Well folded!"</p>
    }
    <footer>
      <button autofocus={@stars < 2} on.click={playback.put_away()}>"Back to the furniture"</button>
      if @stars >= 2 and game.chapter.next() is some(next) {
        <button class="primary" autofocus on.click={hand.open_chapter(next)}>
          "Let {next.newcomer.label} in"
        </button>
      }
    </footer>
  </dialog.Dialog>
}

pub view Help(on.close) {
  <dialog.Dialog class="help" aria-label="How to play" on.close={on.close()}>
    <h2 tabindex="-1" autofocus>"How to play"</h2>
    <p>
      "Every piece is small when it's stowed and larger when it's open. Drag the furniture about, or pick a piece and then a square. "
      "Two pieces can unfold over the same floor if they're wanted at different hours. "
      "People get in at the footprints, so leave a path to those."
    </p>
    <p>
      <b>"Lock"</b>
      " keeps the piece that you've picked where it is, and gives it a padlock. "
      "You can't move, turn or take it out until you press Lock again, and Hint and Suggest leave it alone. "
      "Everyone still uses it as usual."
    </p>
    <h3>"House rules"</h3>
    <ul>
      <li>"No square ever holds two things, even while one is unfolding."</li>
      <li>
        "Nobody opens a piece unless everyone keeps a path to the door. They wait, or do something else first."
      </li>
      <li>"Nothing is folded away while someone is using it."</li>
    </ul>
    <h3>"Help with your layout"</h3>
    <p>
      "One layout is better than another if it has more usable pieces, or as many and more tasks done, or as many of both and less waiting."
    </p>
    <ul>
      <li>
        <b>"Forecast"</b>
        " marks each square for the piece that you pick: ▲ better, = the same or ▽ worse, with ★ for the best. "
        "Point at a square, drag over it or tab to its mark to read its figures. "
        "Click a mark to put the piece there. A piece that you put down takes its best facing."
      </li>
      <li>
        <b>"Suggest"</b>
        " finds the best move of one or two pieces, once they're all in the room. "
        "It only moves two if that leaves every piece usable. "
        "Nothing moves until you press “Do it”. “No thanks” or Escape drops the offer."
      </li>
    </ul>
    <h3>"Keys"</h3>
    <shortcuts.Sheet commands={keys.all}/>
    <footer><button class="primary" on.click={on.close()}>"Got it"</button></footer>
  </dialog.Dialog>
}
