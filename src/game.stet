// A game in progress, which answers each line that the player types.
import ./commands { Command, Mistake }
import ./eggs
import ./grid { Spot, Square }
import ./hints
import ./layout { Layout, Refusal }
import ./moves
import ./puzzle { Puzzle }
import ./reach
import ./view
import ./waypoints { NotInLine, can_trace, meant_route }
import ./wording

part game_spec

pub type Game {
  puzzle: Puzzle,
  layout: Layout,
  earlier: List<Layout> = [],
  was_hinted: Bool = false,        // Whether a hint has been given since the last move.
  tried_spots: Set<Spot> = Set(),  // Where she has sat in this den. Undo leaves it alone.
}
  // The den in play is always the one that the puzzle has a solution for.
  claim identical(@layout.den, @puzzle.solution.den)
  claim every layout in @earlier { identical(layout.den, @puzzle.solution.den) }
  claim if @layout.spot is some(spot) { @tried_spots.has(spot) }
  claim every layout in @earlier {
    if layout.spot is some(spot) { @tried_spots.has(spot) }
  }

pub type Reply = say(Text) | silence | quit

pub fn Game.new(take puzzle: Puzzle) -> Game {
  layout = Layout.new(puzzle.solution.den.value)
  Game { puzzle, layout }
}

pub fn Game.opening(self) -> Text { "{@look()}\n{wording.first_steps}" }

pub fn Game.respond(edit self, line: Str) -> Reply {
  // Each command that the rules allow is carried out, and no other line changes anything.
  claim if commands.parse(line) returns some(command) and is_allowed(old @layout, command) {
    @has_obeyed(old self, command)
  } else {
    identical(self, old self)
  }

  @obey(commands.parse(line) else return :silence) catch problem {
    :say(match problem {
      Mistake(mistake) => wording.mistake(mistake)
      Refusal(reason) => wording.refusal(@layout.den.value, reason)
      NotInLine(gap) => wording.not_in_line(gap)
    })
  }
}

fn Game.obey(edit self, command: Command) -> Reply {
  claim succeeds == is_allowed(old @layout, command)
  claim if succeeds { @has_obeyed(old self, command) }
  claim if fails { identical(self, old self) }
  claim if command is :swap(first, second) and fails {
    fails Refusal(reason) and reason.is_true_of_swap(@layout, first, second)
  }

  :say(match command {
    :sit(corner) => @play(moves.seated(@layout, corner))
    :lay(arm, waypoints) => @play(moves.traced(@layout, arm, waypoints))
    :grow(arm, waypoints) => @play(moves.grown(@layout, arm, waypoints))
    :trim(arm, tip) => @play(moves.trimmed(@layout, arm, tip))
    :lift(arm) => @play(moves.lifted(@layout, arm))
    :swap(first, second) => @play(moves.swapped(@layout, first, second))
    :undo => @undo()
    :look => @look()
    :reach(none) => @list_reach()
    :reach(some(arm)) => @mark_reach(arm)
    :spots => wording.spot_list(reach.spots(@layout), @tried_spots)
    :hint => @hint()
    :solution => "{view.describe(@puzzle.solution)}\n{wording.after_solution}"
    :new(size, number) => {
      // After the last number comes the first.
      self = Game.new(Puzzle.new(size else @puzzle.size, number else (@puzzle.number +% 1)))
      @opening()
    }
    :help => "{wording.help}\n\n{view.legend}"
    :quit => return :quit
  })
}

fn Game.play(edit self, take next: Layout) -> Text {
  proved require identical(next.den, @layout.den)

  if next != @layout {
    if next.spot is some(spot) { @tried_spots.add(spot) }
    @earlier.push(replace(edit @layout, next))
    @was_hinted = false
  }

  @status()
}

fn Game.undo(edit self) -> Text {
  @layout = @earlier.pop() else return wording.nothing_to_undo
  @was_hinted = false
  @status()
}

// The first hint is a nudge, and asking again gives the move.
fn Game.hint(edit self) -> Text {
  hint = hints.suggest(@layout)
  advice = if @was_hinted { wording.answer(@layout, hint) } else { wording.nudge(@layout, hint) }
  @was_hinted = true
  if hint is :passage(squares, _) { "{view.describe(@layout, squares)}\n{advice}" } else { advice }
}

fn Game.list_reach(self) -> Text {
  _ = @layout.seat()
  wording.reach_list(reach.prospects(@layout))
}

fn Game.mark_reach(self, arm: Size) -> Text {
  @layout.check_can_use(arm)
  view.describe(@layout, reach.squares_for(@layout, arm), :in_reach)
}

fn Game.look(self) -> Text { "{wording.title(@puzzle)}\n{view.legend}\n\n{@status()}" }

fn Game.status(self) -> Text {
  description = view.describe(@layout)
  if eggs.are_all_safe(@layout) { "{description}\n{wording.victory}" } else { description }
}
