// The chapter that's open and its layout, which are saved in the browser, and the day that follows
// from them.
import json { Json }
import storage
import extra/undo
import ./rules/furniture { Placement }
import ./rules/layout { Layout }
import ./story/chapters { Chapter }
import ./story/score { Score }
import ./story/tally { Tally }

data Saved { chapter: Chapter = :bo, layouts: Map<Chapter, List<Placement>> = Map() }
Saved is Json

// A chapter has steps to undo and redo from the first change that's made in it.
var histories = Map<Chapter, undo.History<Layout>>()

live store = storage.slot("fold-away-apartment", Saved {}, on.outside_change: @histories.clear())

pub live chapter = @store.value.chapter
pub live layout = @store.value.layout_for(@chapter)
pub live residents = @chapter.residents()
pub live day = @chapter.play(@layout)
pub live score = Score.of(@day, @chapter.par)
pub live figures = Tally.of(@chapter, @layout, @score)
pub live can_undo = @histories.get(@chapter) is some(history) and history.can_undo()
pub live can_redo = @histories.get(@chapter) is some(history) and history.can_redo()

// A chapter with no layout of its own starts with the furniture where the one before left it.
fn Saved.layout_for(self, wanted: Chapter) -> Layout {
  for earlier in reverse Chapter.all[..Int(wanted) + 1] {
    placements = @layouts.get(earlier) else continue
    return Layout.of(placements.filter(placement => wanted.furniture().has(placement.kind)))
  }

  chapters.first_layout()
}

// It's none for a chapter that has no layout of its own yet.
pub fn saved_layout(wanted: Chapter) -> Layout? {
  if @store.value.layouts.has(wanted) { @store.value.layout_for(wanted) } else { none }
}

pub fn open(wanted: Chapter) {
  if wanted == @chapter { return }

  // A layout can earn stars without being touched, and they'd be lost if it weren't kept.
  (left, placements, has_stars) = (@chapter, @layout.placements(), @score.stars() > 0)
  @store.change(saved => {
    if has_stars and not saved.layouts.has(left) { saved.layouts[left] = copy placements }
    saved.chapter = wanted
  })
}

fn save(changed: Layout) {
  current = @chapter
  @store.change(saved => saved.layouts[current] = changed.placements())
}

pub fn rearrange(changed: Layout) {
  if changed == @layout { return }
  (current, before) = (@chapter, @layout)
  @histories.get_or_insert(current, undo.History<Layout>.new()).record(before)
  save(changed)
}

pub fn undo_change() {
  var changed = copy @layout
  if edit @histories.get(@chapter) is some(history) and history.undo(edit changed) { save(changed) }
}

pub fn redo_change() {
  var changed = copy @layout
  if edit @histories.get(@chapter) is some(history) and history.redo(edit changed) { save(changed) }
}
