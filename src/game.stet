// A game in progress, which answers each line that the player types.
import ./commands { Command, Mistake }
import ./eggs
import ./grid { Spot, Square }
import ./hints
import ./layout { Layout, Refusal }
import ./puzzle { Puzzle }
import ./routes { NotInLine, route_through }
import ./view
import ./wording

pub type Game {
  puzzle: Puzzle,
  layout: Layout,
  earlier: List<Layout> = [],
  was_hinted: Bool = false,  // Whether a hint has been given since the last move.
}
  // The den in play is always the one that the puzzle has a solution for.
  claim identical(@layout.den, @puzzle.solution.den)
  claim every layout in @earlier { identical(layout.den, @puzzle.solution.den) }

pub type Reply = say(Text) | silence | quit

pub fn Game.new(take puzzle: Puzzle) -> Game {
  layout = Layout.new(puzzle.solution.den.value)
  Game { puzzle, layout }
}

pub fn Game.opening(self) -> Text { "{@look()}\n{wording.first_steps}" }

pub fn Game.respond(edit self, line: Str) -> Reply {
  @obey(commands.parse(line) else return :silence) catch problem {
    :say(match problem {
      Mistake(mistake) => mistake.message
      Refusal(reason) => wording.refusal(@layout.den.value, reason)
      NotInLine(gap) =>
        "{gap.to} isn't straight on from {gap.from}. Name each square where the arm bends."
    })
  }
}

fn Game.obey(edit self, command: Command) -> Reply {
  claim if fails { identical(self, old self) }

  :say(match command {
    :sit(corner) => @play(seated(@layout, corner))
    :lay(arm, waypoints) => @play(traced(@layout, arm, waypoints))
    :lift(arm) => @play(lifted(@layout, arm))
    :undo => @undo()
    :look => @look()
    :hint => @hint()
    :solution =>
      "{view.describe(@puzzle.solution)}\nThat is one way. Type look to see your own again."
    :new(size, number) => {
      // After the last number comes the first.
      self = Game.new(Puzzle.new(size else @puzzle.size, number else (@puzzle.number +% 1)))
      @opening()
    }
    :help => "{wording.help}\n\n{view.legend}"
    :quit => return :quit
  })
}

fn seated(take layout: Layout, corner: Square) -> Layout {
  layout.sit(Spot.at(corner) else fail Refusal.no_room)
  layout
}

fn traced(take layout: Layout, arm: Size, waypoints: [Square]) -> Layout {
  route = route_through(layout.spot else fail Refusal.not_seated, waypoints)
  if route.is_empty() { fail Refusal.under_mother(waypoints[0]) }
  layout.lay(arm, route)
  layout
}

fn lifted(take layout: Layout, arm: Size) -> Layout {
  layout.lift(arm)
  layout
}

fn Game.play(edit self, take next: Layout) -> Text {
  proved require identical(next.den, @layout.den)

  if next != @layout {
    @earlier.push(replace(edit @layout, next))
    @was_hinted = false
  }

  @status()
}

fn Game.undo(edit self) -> Text {
  @layout = @earlier.pop() else return "There is no move to take back."
  @was_hinted = false
  @status()
}

// The first hint is a nudge, and asking again gives the move.
fn Game.hint(edit self) -> Text {
  hint = hints.suggest(@layout)
  advice = if @was_hinted { wording.answer(@layout, hint) } else { wording.nudge(@layout, hint) }
  @was_hinted = true
  if hint is :passage(squares, _) { "{view.describe(@layout, squares)}\n{advice}" } else { advice }
}

fn Game.look(self) -> Text {
  "Den: {@puzzle.size.name} {@puzzle.number}\n{view.legend}\n\n{@status()}"
}

fn Game.status(self) -> Text {
  description = view.describe(@layout)
  if eggs.are_all_safe(@layout) { "{description}\n{wording.victory}" } else { description }
}
