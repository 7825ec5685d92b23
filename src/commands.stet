// Reads the lines that the player types.
import ./builder { DenSize }
import ./grid { Square }

// An arm is counted from 0 here, though the player counts from 1.
pub type Command =
  | sit(Square)
  | lay(arm: Size, waypoints: List<Square>)
  | grow(arm: Size, waypoints: List<Square>)
  | trim(arm: Size, tip: Square?)
  | lift(arm: Size)
  | swap(first: Size, second: Size)
  | undo
  | look
  | reach(arm: Size?)
  | spots
  | hint
  | solution
  | new(size: DenSize?, number: u32?)
  | help
  | quit

// Why a line isn't a command.
pub type Mistake =
  | unknown
  | bad_sit
  | bad_arm
  | bad_grow
  | bad_trim
  | bad_lift
  | bad_swap
  | bad_reach
  | bad_spots
  | bad_new

// Returns none for a blank line.
pub fn parse(line: Str) -> Command? {
  words = line.lower_ascii().replace(",", " ").words().map(word => "{word}")
  verb = try words.first()
  rest = words[1..]
  match verb {
    "sit" => :sit(parse_sit(rest) else fail Mistake.bad_sit)
    "arm" => parse_lay(rest) else fail Mistake.bad_arm
    "grow" => parse_grow(rest) else fail Mistake.bad_grow
    "trim" => parse_trim(rest) else fail Mistake.bad_trim
    "lift" => :lift(parse_one_arm(rest) else fail Mistake.bad_lift)
    "swap" => parse_swap(rest) else fail Mistake.bad_swap
    "reach" if rest.is_empty() => :reach(none)
    "reach" => :reach(parse_one_arm(rest) else fail Mistake.bad_reach)
    "spots" => if rest.is_empty() { :spots } else { fail Mistake.bad_spots }
    "new" => parse_new(rest) else fail Mistake.bad_new
    _ if verb[0].is_digit() => parse_lay(words) else fail Mistake.bad_arm
    _ if rest.is_empty() => one_word_command(verb) else fail Mistake.unknown
    else => fail Mistake.unknown
  }
}

table one_word_command(word: Str) -> Command? {
  "undo"                  => :undo
  "look"                  => :look
  "hint"                  => :hint
  "solution"              => :solution
  "help" or "?"           => :help
  "quit" or "q" or "exit" => :quit
  else                    => none
}

fn parse_sit(words: [Text]) -> Square? {
  [name] = words else return none
  Square.parse(name)
}

fn parse_lay(words: [Text]) -> Command? {
  (arm, waypoints) = try parse_arm_and_waypoints(words)
  :lay(arm, waypoints)
}

fn parse_grow(words: [Text]) -> Command? {
  (arm, waypoints) = try parse_arm_and_waypoints(words)
  :grow(arm, waypoints)
}

fn parse_arm_and_waypoints(words: [Text]) -> (Size, List<Square>)? {
  if words.size < 2 { return none }
  var waypoints = List<Square>()
  for name in words[1..] { waypoints.push(try Square.parse(name)) }
  (try parse_arm(words[0]), waypoints)
}

fn parse_trim(words: [Text]) -> Command? {
  match words {
    [number] => :trim(try parse_arm(number), none)
    [number, name] => :trim(try parse_arm(number), try Square.parse(name))
    else => none
  }
}

fn parse_swap(words: [Text]) -> Command? {
  [first, second] = words else return none
  :swap(try parse_arm(first), try parse_arm(second))
}

fn parse_one_arm(words: [Text]) -> Size? {
  [number] = words else return none
  parse_arm(number)
}

fn parse_arm(word: Str) -> Size? {
  number = try word.to_u64()
  Size.of(try number.checked_sub(1))
}

fn parse_new(words: [Text]) -> Command? {
  var size: DenSize? = none, number: u32? = none
  for word in words {
    if size is none and DenSize.from_name(word) is some(named) {
      size = named
    } else if number is none {
      number = try u32.of(try word.to_u64())
    } else {
      return none
    }
  }

  :new(size, number)
}
