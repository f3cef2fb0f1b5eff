// The row of chapters, each with the stars that its layout has earned.
import icons { Icon }
import widgets/tabs
import ../game
import ../hand
import ../rules/layout { Layout }
import ../scene/figures { Portrait }
import ../story/chapters { Chapter }
import ../story/score { Score }

pub view ChapterTabs() {
  <tabs.Tabs
    id="chapter"
    class="chapters"
    aria-label="Chapters"
    items={Chapter.all}
    selected={game.chapter}
    on.select={hand.open_chapter(value)}
  >
    view label(chapter) {
      <Portrait person={chapter.newcomer}/>
      <span class="newcomer">{chapter.newcomer.label}</span>
      if chapter == game.chapter {
        <Stars count={game.score.stars()}/>
      } else {
        <EarnedStars chapter={chapter} layout={game.saved_layout(chapter)}/>
      }
    }
  </tabs.Tabs>
}

view EarnedStars(chapter: Chapter, layout: Layout?) {
  live count = if layout is some(saved) { Score.of_layout(chapter, saved).stars() } else { 0 }

  <Stars count={@count}/>
}

pub view Stars(count: Int) {
  <span class="stars" role="img" aria-label="{count} of 3 stars">
    for star in 1..=3 {
      <span class.earned={star <= count}><Icon name={icons.star}/></span>
    }
  </span>
}
