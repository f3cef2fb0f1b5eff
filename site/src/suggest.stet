// Suggest's search, and the offer that it ends in.
import worker
import ./game
import ./hand
import ./playback
import ./rules/arrangement { Arrangement }
import ./story/chapters { Chapter }
import ./story/dead_ends { DeadEnd }
import ./story/suggestions { Offer }

pub type Reply = thinking | offer(Offer) | no_offer(DeadEnd)

data Request { chapter: Chapter, arrangement: Arrangement, reply: Reply }

var request: Request? = none

// A reply is never shown or taken for any layout or locks but its own, even in the moment before
// it's dropped.
pub live reply: Reply? = if @request is some(asked)
    and asked.chapter == game.chapter
    and asked.arrangement == game.arrangement {
  asked.reply
} else {
  none
}

pub live can_ask = game.layout.pieces.size == game.tally.pieces and game.score.stars() < 3

pub action ask() {
  skip if running

  hand.let_go()
  (chapter, arrangement) = (game.chapter, game.arrangement)
  @request = Request { chapter, arrangement, reply: :thinking }

  // If the worker can't be loaded, a pause is better than no answer.
  found = await worker.run(() => suggestions.best_move(chapter, arrangement))
    else suggestions.best_move(chapter, arrangement)
  @request = Request {
    chapter,
    arrangement,
    reply: if found is some(offer) {
      :offer(offer)
    } else {
      :no_offer(dead_ends.dead_end(chapter, arrangement))
    },
  }
}

pub fn accept() {
  some(:offer(offer)) = @reply else return
  hand.let_go()
  game.rearrange(offer.layout)
}

pub fn drop() {
  ask.stop()
  @request = none
}

// This watches for the change itself, so it also hears of one that's made in another tab.
task drop_when_things_move_on {
  restart on game.chapter, game.arrangement, playback.is_watching

  drop()
}
