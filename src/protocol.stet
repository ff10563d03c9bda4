// Turns a player's line into a command.
import ./clerks { Clerk, SignId }
import ./designs { Design }
import ./drawings { Drawing }
import ./goods { Good }
import ./pictures { Picture }
import ./refusal { Refusal }
import ./strokes { Stroke }
import ./traders { Name }

// The commands that only read the town, which anyone may send.
pub type Look = wall | descent_of_good(Good) | descent_of_sign(SignId) | clerk(Clerk) | news

pub type Command =
  | help
  | quit
  | join(Name)
  | resume(Name, seal: Text)
  | sketch(Drawing)
  | look(Look)
  | errand
  | order(Design)
  | trial(Design)
  | picture(Picture)

pub fn parse(line: Str) -> Command {
  lowered = line.lower_ascii()
  words = lowered.words().list()
  match words {
    ["help", ..] => :help
    ["quit", ..] => :quit
    ["join", name] => :join(parse_name(name))
    ["join", ..] => fail Refusal.usage("join NAME")
    ["resume", name, seal] => :resume(parse_name(name), seal)
    ["resume", ..] => fail Refusal.usage("resume NAME SEAL")
    ["sketch", ..] => :sketch(Drawing.of(parse_strokes(words[1..])))
    ["errand", ..] => :errand
    ["copy" | "draw", ..] => :order(parse_design(words))
    ["try", "copy" | "draw", ..] => :trial(parse_design(words[1..]))
    ["try", ..] => fail Refusal.usage("try copy -1, or try draw a1-c3-e1")
    ["picture" | "redraw", good, ..] => :picture(Picture {
      good: parse_good(good),
      drawing: Drawing.of(parse_strokes(words[2..])),
      is_redraw: words[0] == "redraw",
    })
    ["picture" | "redraw"] => fail Refusal.usage("{words[0]} GOOD STROKES")
    ["wall"] => :look(:wall)
    ["wall", word] => match word.strip_prefix("#") {
      some(digits) => :look(:descent_of_sign(parse_sign_id(digits)))
      none => :look(:descent_of_good(parse_good(word)))
    }
    ["wall", ..] => fail Refusal.usage("wall, or wall ox, or wall #12")
    ["news", ..] => :look(:news)
    ["clerk", name] if Clerk.from_name(name) is some(clerk) => :look(:clerk(clerk))
    ["clerk", ..] => fail Refusal.usage(Clerk.all.map(clerk => "clerk {clerk.name}").join(", or "))
    else => fail Refusal.unknown_command
  }
}

// Whether the line starts with a command's word, even if the rest of it is wrong.
pub fn is_command(line: Str) -> Bool {
  _ = parse(line) catch reason { return reason is not :unknown_command }
  true
}

fn parse_name(word: Str) -> Name { Name.of(word) else fail Refusal.bad_name }

fn parse_good(word: Str) -> Good { Good.from_name(word) else fail Refusal.no_such_good }

fn parse_sign_id(digits: Str) -> SignId {
  SignId.of(digits.to_int() else fail Refusal.no_such_sign) else fail Refusal.no_such_sign
}

// Reads `copy [#SIGN] [-NUMBER ...] [STROKES]` or `draw [#SIGN] STROKES`.
fn parse_design(words: [Str]) -> Design {
  is_copy = words[0] == "copy"
  var source: SignId? = none
  var left_out = List<Int>(), paths = List<Str>()
  for word in words[1..] {
    if word.strip_prefix("#") is some(digits) {
      if source is not none { fail Refusal.two_sources }
      source = parse_sign_id(digits)
    } else if is_copy and word.strip_prefix("-")?.to_int() is some(number) {
      left_out.push(number)
    } else {
      paths.push(word)
    }
  }

  kept: designs.Kept = if is_copy { :all_but(left_out) } else { :nothing }
  Design { source, kept, added: parse_strokes(paths) }
}

fn parse_strokes(words: [Str]) -> List<Stroke> {
  var drawn = List<Stroke>()
  for word in words {
    drawn.append(strokes.parse_path(word) else fail Refusal.bad_stroke)
  }

  drawn
}

expect parse("  JOIN Ann ") == :join("ann")
expect parse("join {"a".repeat(each(2, 10))}") is :join(_)
expect parse(each("join a", "join abcdefghijk", "join ann2")) fails :bad_name
expect parse("join ann\u{1b}") fails :bad_name
expect parse("join") fails :usage(_)
expect parse("dance") fails :unknown_command
expect parse("sketch a1-b3") fails :bad_stroke
expect parse("copy -2 #7 -1") == :order(Design { source: 7, kept: :all_but([2, 1]), added: [] })
expect parse("try draw a1-b2-c1") is :trial(Design { source: none, kept: :nothing, .. })
expect parse("copy #1 #2") fails :two_sources
expect parse(each("copy #0", "copy #", "copy #99999999999999999999")) fails :no_such_sign
expect parse(each("draw -1", "copy 1", "copy -")) fails :bad_stroke
expect parse("picture unicorn a1-a2") fails :no_such_good
