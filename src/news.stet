// The week's moves, kept for those who weren't at the keyboard when they were made.
import ./board { Move, Seat, Task }
import ./roster { Roster }
import ./screen
import ./view { View }

// `after` is the public view just after the move, so a retelling has no secret to let slip.
data Item { mover: Seat, task: Task, move: Move, after: View }

pub type News { items: List<Item> }

pub fn News.new() -> News { News { items: [] } }

pub fn News.record(edit self, mover: Seat, task: Task, move: Move, take after: View) {
  proved require after.viewer is none

  @items.push(Item { mover, task, move, after })
}

// Tells the viewer what the others have done since their own last move.
pub fn News.missed_by(self, viewer: Seat, roster: Roster) -> List<Text> {
  first = if @items.find_last_where(item => item.mover == viewer) is some(own) {
    own + 1
  } else {
    0
  }

  @items[first..].map(
    item => screen.announce(View { ..item.after, viewer }, roster, item.mover, item.move)
  )
}

// Tells everyone what was done in the round of last calls.
pub fn News.last_calls(self, roster: Roster) -> List<Text> {
  @items
    .filter(item => item.task == :last_call)
    .map(item => screen.announce(item.after, roster, item.mover, item.move))
}
