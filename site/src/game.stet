// The chapter that's open, its layout and its locks, which are saved in the browser, and the day
// that follows from them.
import json { Json }
import storage
import extra/undo
import ./rules/arrangement { Arrangement }
import ./rules/furniture { Kind, Placement }
import ./rules/layout { Layout }
import ./story/chapters { Chapter }
import ./story/score { Score }
import ./story/tally { Tally }

data Saved {
  chapter: Chapter = :bo,
  layouts: Map<Chapter, List<Placement>> = Map(),
  locks: Map<Chapter, List<Kind>> = Map(),
}

Saved is Json

// A chapter has steps to undo and redo from the first change that's made in it.
var histories = Map<Chapter, undo.History<Arrangement>>()

live store = storage.slot("fold-away-apartment", Saved {}, on.outside_change: @histories.clear())

pub live chapter = @store.value.chapter
pub live arrangement = @store.value.arrangement_for(@chapter)
pub live layout = @arrangement.layout
pub live residents = @chapter.residents()
pub live day = @chapter.play(@layout)
pub live score = Score.of_day(@chapter, @day)
pub live tally = Tally.of_score(@chapter, @layout, @score)
pub live can_undo = @histories.get(@chapter) is some(history) and history.can_undo()
pub live can_redo = @histories.get(@chapter) is some(history) and history.can_redo()

// A chapter with no layout of its own starts with the furniture where the one before left it, and
// with the same locks.
fn Saved.arrangement_for(self, wanted: Chapter) -> Arrangement {
  for earlier in reverse Chapter.all[..Int(wanted) + 1] {
    placements = @layouts.get(earlier) else continue
    return Arrangement(
      Layout.of(placements.filter(placement => wanted.furniture().has(placement.kind))),
      @locks.get(earlier) else [],
    )
  }

  Arrangement(chapters.first_layout())
}

fn Saved.keep(edit self, owner: Chapter, kept: Arrangement) {
  @layouts[owner] = kept.layout.placements()
  @locks[owner] = kept.locked
}

// It's none for a chapter that has no layout of its own yet.
pub fn saved_layout(wanted: Chapter) -> Layout? {
  if @store.value.layouts.has(wanted) { @store.value.arrangement_for(wanted).layout } else { none }
}

pub fn open(wanted: Chapter) {
  if wanted == @chapter { return }

  // A layout can earn stars without being touched, and they'd be lost if it weren't kept.
  (left, kept, has_stars) = (@chapter, @arrangement, @score.stars() > 0)
  @store.change(saved => {
    if has_stars and not saved.layouts.has(left) { saved.keep(left, kept) }
    saved.chapter = wanted
  })
}

fn save(changed: Arrangement) {
  current = @chapter
  @store.change(saved => saved.keep(current, changed))
}

fn take_step(changed: Arrangement) {
  if changed == @arrangement { return }
  (current, before) = (@chapter, @arrangement)
  @histories.get_or_insert(current, undo.History<Arrangement>.new()).record(before)
  save(changed)
}

// Every move comes through here, so one that overlooked a lock would still change nothing.
pub fn rearrange(changed: Layout) {
  take_step(@arrangement.with_layout(changed) else panic("nothing asks to move a locked piece"))
}

pub fn toggle_lock(kind: Kind) { take_step(@arrangement.with_lock_toggled(kind)) }

pub fn undo_change() {
  var changed = copy @arrangement
  if edit @histories.get(@chapter) is some(history) and history.undo(edit changed) { save(changed) }
}

pub fn redo_change() {
  var changed = copy @arrangement
  if edit @histories.get(@chapter) is some(history) and history.redo(edit changed) { save(changed) }
}
