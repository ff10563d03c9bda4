// Turns a player's line into a command.
import ./clerks { Clerk, Memory, SignId }
import ./designs { Design }
import ./drawings { Drawing }
import ./goods { Good }
import ./pictures { Picture }
import ./refusal { Refusal }
import ./strokes { Stroke }
import ./traders { Name }

// The commands that only read the town, which anyone may send.
pub type Look =
  | wall
  | descent_of_good(Good)
  | descent_of_sign(SignId)
  | clerk(Clerk)
  | news
  | script

pub type Command =
  | help
  | quit
  | join(Name)
  | resume(Name, seal: Text)
  | sketch(Drawing)
  | look(Look)
  | errand
  | order(Design)
  | trial(Design)
  | picture(Picture)
  | teach(Clerk, Good)
  | withdraw(SignId)

pub fn parse(line: Str) -> Command {
  // An order has the source, the strokes and the omissions that the line gives, and no others.
  claim if succeeds and result is :order(design) {
    typed = words_of(line)
    typed.size > 0 and describes(typed[1..], typed[0] == "copy", design)
  }

  lowered = line.lower_ascii()
  words = lowered.words().list()
  match words {
    ["help", ..] => :help
    ["quit", ..] => :quit
    ["join", name] => :join(parse_name(name))
    ["join", ..] => fail Refusal.usage("join NAME")
    ["resume", name, seal] => :resume(parse_name(name), seal)
    ["resume", ..] => fail Refusal.usage("resume NAME SEAL")
    ["sketch", ..] => :sketch(Drawing.of(parse_strokes(words[1..])))
    ["errand", ..] => :errand
    ["copy" | "draw", ..] => :order(parse_design(words))
    ["try", "copy" | "draw", ..] => :trial(parse_design(words[1..]))
    ["try", ..] => fail Refusal.usage("try copy -1, or try draw a1-c3-e1")
    ["picture" | "redraw", good, ..] => :picture(Picture {
      good: parse_good(good),
      drawing: Drawing.of(parse_strokes(words[2..])),
      is_redraw: words[0] == "redraw",
    })
    ["picture" | "redraw"] => fail Refusal.usage("{words[0]} GOOD STROKES")
    ["teach", name, good] if Clerk.from_name(name) is some(clerk) => :teach(clerk, parse_good(good))
    ["teach", ..] => fail Refusal.usage("teach CLERK GOOD")
    ["withdraw", word] if word.strip_prefix("#") is some(digits) and is_number(digits) =>
      :withdraw(parse_sign_id(digits))
    ["withdraw", ..] => fail Refusal.usage("withdraw #12")
    ["wall"] => :look(:wall)
    ["wall", word] => match word.strip_prefix("#") {
      some(digits) => :look(:descent_of_sign(parse_sign_id(digits)))
      none => :look(:descent_of_good(parse_good(word)))
    }
    ["wall", ..] => fail Refusal.usage("wall, or wall ox, or wall #12")
    ["news", ..] => :look(:news)
    ["script", ..] => :look(:script)
    ["clerk", name] if Clerk.from_name(name) is some(clerk) => :look(:clerk(clerk))
    ["clerk", ..] => fail Refusal.usage(Clerk.all.map(clerk => "clerk {clerk.name}").join(", or "))
    else => fail Refusal.unknown_command
  }
}

spec fn words_of(line: Str) -> [[u8]] { line.lower_ascii().word_list() }

// Whether two lines have one command, and give the same numbers and strokes. Those may come in any
// order, and a stroke may be typed from either end, and anywhere in any chain.
spec fn say_the_same(a: [[u8]], b: [[u8]]) -> Bool {
  a.size > 0
    and b.size > 0
    and a[0] == b[0]
    and (every number: Int {
      gives_number(a[1..], '#', number) == gives_number(b[1..], '#', number)
    })
    and (every number: Int {
      gives_number(a[1..], '-', number) == gives_number(b[1..], '-', number)
    })
    and every stroke: Stroke { gives_stroke(a[1..], stroke) == gives_stroke(b[1..], stroke) }
}

// Two such `copy` or `draw` lines get the same reading, if both are accepted.
pub proof fn typing_never_changes_a_reading(a: Str, b: Str, original: Drawing, memory: Memory) {
  require say_the_same(words_of(a), words_of(b))
  claim if original.strokes() returns _
      and parse(a) returns :order(first)
      and parse(b) returns :order(second)
      and first.drawing(original) returns x
      and second.drawing(original) returns y {
    first.source == second.source and memory.reading(x) == memory.reading(y)
  }

  if parse(a) returns :order(first) and parse(b) returns :order(second) {
    designs.order_leaves_no_trace(first, second, original)
  }
}

// Whether the line starts with a command's word, even if the rest of it is wrong.
pub fn is_command(line: Str) -> Bool {
  _ = parse(line) catch reason { return reason is not :unknown_command }
  true
}

fn parse_name(word: Str) -> Name { Name.of(word) else fail Refusal.bad_name }

fn parse_good(word: Str) -> Good { Good.from_name(word) else fail Refusal.no_such_good }

fn is_number(word: Str) -> Bool { not word.is_empty() and word.bytes.all(c => c.is_digit()) }

fn parse_sign_id(digits: Str) -> SignId {
  SignId.of(digits.to_int() else fail Refusal.no_such_sign) else fail Refusal.no_such_sign
}

// Whether some word is this number after this mark, as in #12 or -3.
spec fn gives_number(words: [[u8]], mark: u8, number: Int) -> Bool {
  any word in words {
    word.size > 0 and word[0] == mark and parsed_int(word[1..]) == number
  }
}

spec fn gives_stroke(words: [[u8]], stroke: Stroke) -> Bool {
  any word in words { stroke.is_in(word) }
}

// Whether a design is just what these words ask for. Nothing here depends on their order.
spec fn describes(words: [[u8]], is_copy: Bool, design: Design) -> Bool {
  (every id: SignId { (design.source == id) == gives_number(words, '#', id) })
    and (every stroke: Stroke { design.added.has(stroke) == gives_stroke(words, stroke) })
    and match design.kept {
      :nothing => not is_copy
      :all_but(left_out) => is_copy
        and every number: Int { left_out.has(number) == gives_number(words, '-', number) }
    }
}

// Reads `copy [#SIGN] [-NUMBER ...] [STROKES]` or `draw [#SIGN] STROKES`.
fn parse_design(words: [Str]) -> Design {
  claim if succeeds { describes(words[1..], words[0] == "copy", result) }

  is_copy = words[0] == "copy"
  var source: SignId? = none
  var left_out = List<Int>(), paths = List<Str>()
  for at, word in words[1..] {
    spec done = words[1..][..at]

    // What has been gathered so far is what the words so far give.
    invariant every id: SignId { (source == id) == gives_number(done, '#', id) }
    invariant every stroke: Stroke { gives_stroke(paths, stroke) == gives_stroke(done, stroke) }
    invariant if is_copy {
      every number: Int { left_out.has(number) == gives_number(done, '-', number) }
    }

    if word.strip_prefix("#") is some(digits) {
      if source is not none { fail Refusal.two_sources }
      source = parse_sign_id(digits)
    } else if is_copy and word.strip_prefix("-")?.to_int() is some(number) {
      left_out.push(number)
    } else {
      paths.push(word)
    }
  }

  kept: designs.Kept = if is_copy { :all_but(left_out) } else { :nothing }
  Design { source, kept, added: parse_strokes(paths) }
}

fn parse_strokes(words: [Str]) -> List<Stroke> {
  claim if succeeds {
    every stroke: Stroke { result.has(stroke) == gives_stroke(words, stroke) }
  }

  var drawn = List<Stroke>()
  for word in words {
    drawn.append(strokes.parse_path(word) else fail Refusal.bad_stroke)
  }

  drawn
}

expect parse("  JOIN Ann ") == :join("ann")
expect parse("join {"a".repeat(each(2, 10))}") is :join(_)
expect parse(each("join a", "join abcdefghijk", "join ann2")) fails :bad_name
expect parse("join ann\u{1b}") fails :bad_name
expect parse("join") fails :usage(_)
expect parse("dance") fails :unknown_command
expect parse("sketch a1-b3") fails :bad_stroke
expect parse("copy -2 #7 -1") == :order(Design { source: 7, kept: :all_but([2, 1]), added: [] })
expect parse("try draw a1-b2-c1") is :trial(Design { source: none, kept: :nothing, .. })
expect parse("copy #1 #2") fails :two_sources
expect parse(each("copy #0", "copy #", "copy #99999999999999999999")) fails :no_such_sign
expect parse(each("draw -1", "copy 1", "copy -")) fails :bad_stroke
expect parse("picture unicorn a1-a2") fails :no_such_good
expect parse("Teach HANNO jar") == :teach(:hanno, :jar)
expect parse(each("teach", "teach jar hanno", "teach hanno jar now")) fails :usage(_)
expect parse("teach hanno unicorn") fails :no_such_good
expect parse("Withdraw #12") == :withdraw(12)
expect parse("withdraw {each("", "8", "#", "# 8", "##8", "#8x", "#-8", "#7 #8")}") fails :usage(_)
expect parse(each("withdraw #0", "withdraw #99999999999999999999")) fails :no_such_sign
