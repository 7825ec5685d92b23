// What the game says, apart from the picture of the den and the report under it.
import ./commands { Mistake }
import ./den { Den }
import ./grid { Spot }
import ./hints { Hint }
import ./layout { Excess, Layout, Misfit, Refusal }
import ./puzzle { Puzzle }
import ./reach { ArmOption, Prospect }
import ./view
import ./waypoints { NotInLine, waypoints_of }

pub const welcome = """
  AN ARM FOR EVERY EGG
  Pick the mother's spot, then lay her arms so that every cluster of eggs
  touches an arm and also touches fresh water from the sea.
  """

pub const first_steps =
  "She fills 2x2 squares. Type sit and the top left one, or help for the rules."

pub const victory = "Every cluster is safe, and her long vigil begins. Type new for another den."

pub const nothing_to_undo = "There is no move to take back."

pub const after_solution = "That is one way. Type look to see your own again."

pub const help = """
  The mother fills 2x2 squares of water, and each arm starts at one of her sides.
  An arm may be shorter or straighter than its limits, or stay curled up.
  Arms never cross or share a square, and nothing counts diagonally.
  A cluster is safe when any part of an arm touches it, and so does fresh water.
  Rock, eggs, the mother and her arms all stop the water.

    sit e4        seat her with her top left on e4, and curl up every arm
    arm 2 h4 h6   lay arm 2 straight out to h4, then bend it to end on h6
    2 h4 h6       the same, for short
    grow 2 h8 j8  go on from arm 2's tip to h8, then bend it to end on j8
    trim 2 h6     cut arm 2 back to end on h6
    trim 2        take one square off arm 2
    lift 2        curl up arm 2
    swap 1 4      make arms 1 and 4 trade routes, if each is within the other's limits
    undo          take back a move
    look          draw the den again
    reach         list the arms that can reach each neglected cluster
    reach 2       mark with + each square that arm 2 could grow onto
    spots         list the spots from which every cluster is in reach
    hint          get a nudge, and ask again for the move itself
    solution      show the arrangement that the den was built around
    new           leave this game and go on to the next den (undo can't bring it back)
    new large 7   pick a size (small, medium or large), a number, or both
    quit          leave

  An arm can reach a cluster if growing that arm alone could touch it.
  In the list, (1) means that each way there for arm 1 smothers some eggs that have
  fresh water now, and none means that you can't win without taking something back.
  For reach and for hints, a swap counts as taking something back.
  In spots, * marks one where she has sat in this den. A listed spot may still not win.
  Sometimes spots lists only one, which gives the answer away.
  """

pub fn title(puzzle: Puzzle) -> Text { "Den: {puzzle.size.name} {puzzle.number}" }

pub table mistake(kind: Mistake) -> Str {
  :unknown   => "I don't know that command. Type help to see them all."
  :bad_sit   => "Name the top left square of her spot, as in: sit e4"
  :bad_arm   => "Give the arm's number, each square where it bends, and its tip, as in: arm 2 h4 h6"
  :bad_grow  => "Give the arm's number, each new bend, and its new tip, as in: grow 2 h6 j6"
  :bad_trim  => "Give the arm's number, and its new tip if you like, as in: trim 2 h6"
  :bad_lift  => "Give the number of one arm, as in: lift 2"
  :bad_swap  => "Give the numbers of two arms, as in: swap 1 2"
  :bad_reach => "Type reach on its own, or with the number of one arm, as in: reach 2"
  :bad_spots => "Type just the one word, as in: spots"
  :bad_new   => "You may give small, medium or large, and a number up to 4294967295, as in: new large 7"
}

pub fn not_in_line(gap: NotInLine) -> Text {
  "{gap.to} isn't straight on from {gap.from}. Name each square where the arm bends."
}

pub fn refusal(den: Den, reason: Refusal) -> Text {
  match reason {
    :no_room => "She needs 2x2 squares of water, with the one that you name at the top left."
    :not_seated => "Pick her spot first, with sit."
    :no_such_arm => "In this den she uses arms 1 to {den.arms.size}."
    :gap(square) => "The arm isn't joined up at {square}."
    :not_water(square) if not den.contains(square) => "{square} is outside the den."
    :not_water(square) if den.eggs.has(square) =>
      "There are eggs on {square}. Lay the arm beside them."
    :not_water(square) => "There is rock on {square}."
    :under_mother(square) => "She is sitting on {square}."
    :crosses_itself(square) => "The arm would cross itself on {square}."
    :taken(square, arm) => "Arm {arm + 1} already lies on {square}."
    :not_on_arm(square, arm) => "Arm {arm + 1} doesn't lie on {square}."
    :over_limit(excess) => over_limit("That", "this arm", excess)
    :misfit(Misfit { holder, taker, excess }) =>
      over_limit("Arm {holder + 1}'s route", "arm {taker + 1}", excess)
  }
}

fn over_limit(route: Str, arm: Str, excess: Excess) -> Text {
  match excess {
    :too_long(needed, limit) => "{route} takes {needed} squares, and {arm}'s length is {limit}."
    :too_bent(needed, limit) =>
      "{route} takes {needed.with_noun("bend", "bends")}, and {arm}'s limit is {limit}."
  }
}

pub fn reach_list(prospects: [Prospect]) -> Text {
  if prospects.is_empty() { return "No cluster is neglected." }
  prospects.map(prospect => "{prospect.egg}: {arm_list(prospect.options)}").join("\n")
}

fn arm_list(options: [ArmOption]) -> Text {
  if options.is_empty() { return "none" }
  options
    .map(option => if option.must_smother { "({option.arm + 1})" } else { "{option.arm + 1}" })
    .join(" ")
}

pub fn spot_list(spots: [Spot], starred: Set<Spot>) -> Text {
  names = spots.map(spot => if starred.has(spot) { "{spot.corner}*" } else { "{spot.corner}" })
  "Spots with every cluster in reach: {names.join(" ")}"
}

pub fn nudge(layout: Layout, hint: Hint) -> Text {
  clue = match hint {
    :solved => return victory
    :sit(spot) => {
      bad_news = if layout.spot is none { "" } else { "She can't save every cluster from here. " }
      "{bad_news}There is a good spot in rows {spot.corner.row + 1} and {spot.corner.row + 2}."
    }
    :lift(_) => "The spot is good, but the den can't be finished with the arms as they lie."
    :passage(squares, _) =>
      "To finish from here, an arm must use the passage at {view.names(squares)} (***)."
    :free_choice(_) => "No passage is forced: there is more than one way to finish from here."
  }

  "{clue}\nType hint again for the move."
}

// Ends with a command that the player can type.
pub fn answer(layout: Layout, hint: Hint) -> Text {
  match hint {
    :solved => victory
    :sit(spot) => "Try: sit {spot.corner}"
    :lift(arms) => arms.map(arm => "Try: lift {arm + 1}").join("\n")
    :passage(_, move) | :free_choice(move) => {
      spot = layout.spot else panic("an arm was suggested before she sat")
      "Try: arm {move.arm + 1} {view.names(waypoints_of(spot, move.route))}"
    }
  }
}
