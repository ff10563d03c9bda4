// Turns a player's line into a command.
import ./refusal { Refusal }
import ./traders { Name }

pub type Command = help | quit | join(Name) | resume(Name, seal: Text)

pub fn parse(line: Str) -> Command {
  lowered = line.lower_ascii()
  match lowered.words().list() {
    ["help", ..] => :help
    ["quit", ..] => :quit
    ["join", name] => :join(parse_name(name))
    ["join", ..] => fail Refusal.usage("join NAME")
    ["resume", name, seal] => :resume(parse_name(name), seal)
    ["resume", ..] => fail Refusal.usage("resume NAME SEAL")
    else => fail Refusal.unknown_command
  }
}

fn parse_name(word: Str) -> Name { Name.of(word) else fail Refusal.bad_name }

expect parse("  JOIN Ann ") == :join("ann")
expect parse("join a") fails :bad_name
expect parse("join ann\u{1b}") fails :bad_name
expect parse("join") fails :usage(_)
expect parse("dance") fails :unknown_command
