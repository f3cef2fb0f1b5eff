// What this chapter asks for, how the layout measures up, and the diary of what went wrong.
import icons { Icon }
import ../day/errands
import ../game
import ../hand
import ../playback
import ../scene/figures { Portrait }
import ../story/diary { Entry }
import ../story/words

pub view Brief() {
  <section class="panel brief" aria-label="This chapter">
    <header>
      <Portrait person={game.chapter.newcomer}/>
      <h2>"{game.chapter.newcomer.label} is moving in"</h2>
    </header>
    <p class="intro">{game.chapter.intro()}</p>
    <Goals/>
    <h3>"Who waits, and who misses out"</h3>
    <Diary/>
  </section>
}

pub view Goals() {
  live limit = if game.score.par == 0 {
    "Nobody has to wait"
  } else {
    "Waiting is {words.duration(game.score.par)} at most"
  }

  <ol class="goals">
    <Goal star={1} figure="{game.tally.usable} of {game.tally.pieces}">
      "Every piece can be used"
    </Goal>
    <Goal star={2} figure="{game.tally.done} of {game.tally.tasks}">"Every task gets done"</Goal>
    <Goal star={3} figure={words.duration(game.tally.waited)}>{@limit}</Goal>
  </ol>
}

view Goal(star: Int, figure: Str, children: view()) {
  live is_met = game.score.stars() >= star

  <li class.met={@is_met}>
    <span class="star" role="img" aria-label={if @is_met { "Earned" } else { "Not earned yet" }}>
      <Icon name={icons.star}/>
    </span>
    <span class="aim">children()</span>
    <b>{figure}</b>
  </li>
}

view Diary() {
  live entries = diary.entries(game.day, game.score)

  if @entries.is_empty() {
    <p class="quiet">"Nobody. The whole day runs like clockwork."</p>
  } else {
    <ol class="diary">
      for i, entry in @entries key i { <li><Line entry={entry}/></li> }
    </ol>
  }
}

view Line(entry: Entry) {
  <button
    class="plain entry {entry.trouble.name}"
    aria-current={playback.minute == entry.minute}
    on.click={hand.wind_to(entry.minute)}
  >
    <time>{errands.clock_text(entry.minute)}</time>
    <b>{entry.headline}</b>
    <small>{entry.detail}</small>
  </button>
}
