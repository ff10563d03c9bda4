// Turns a player's line into a command.
import ./clerks { Clerk }
import ./drawings { Drawing }
import ./refusal { Refusal }
import ./strokes { Stroke }
import ./traders { Name }

// The commands that only read the town, which anyone may send.
pub type Look = wall | clerk(Clerk)

pub type Command =
  | help
  | quit
  | join(Name)
  | resume(Name, seal: Text)
  | sketch(Drawing)
  | look(Look)

pub fn parse(line: Str) -> Command {
  lowered = line.lower_ascii()
  words = lowered.words().list()
  match words {
    ["help", ..] => :help
    ["quit", ..] => :quit
    ["join", name] => :join(parse_name(name))
    ["join", ..] => fail Refusal.usage("join NAME")
    ["resume", name, seal] => :resume(parse_name(name), seal)
    ["resume", ..] => fail Refusal.usage("resume NAME SEAL")
    ["sketch", ..] => :sketch(Drawing.of(parse_strokes(words[1..])))
    ["wall", ..] => :look(:wall)
    ["clerk", name] if Clerk.from_name(name) is some(clerk) => :look(:clerk(clerk))
    ["clerk", ..] => fail Refusal.usage(Clerk.all.map(clerk => "clerk {clerk.name}").join(", or "))
    else => fail Refusal.unknown_command
  }
}

fn parse_name(word: Str) -> Name { Name.of(word) else fail Refusal.bad_name }

fn parse_strokes(words: [Str]) -> List<Stroke> {
  var drawn = List<Stroke>()
  for word in words {
    drawn.append(strokes.parse_path(word) else fail Refusal.bad_stroke)
  }

  drawn
}

expect parse("  JOIN Ann ") == :join("ann")
expect parse("join a") fails :bad_name
expect parse("join ann\u{1b}") fails :bad_name
expect parse("join") fails :usage(_)
expect parse("dance") fails :unknown_command
expect parse("sketch a1-b3") fails :bad_stroke
