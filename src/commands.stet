// Reads what the player types.
import ./road { Morsels }
import ./village { Household }

// A household that's named with no share is offered its asking price.
pub data Hire { household: Household, share: Morsels? }

pub type Page = help | prices | crews | village | road | log

pub type Command =
  | offer(List<Hire>)
  | bid(Morsels)
  | ask(Morsels)
  | yes
  | no
  | show(Page)
  | quit
  | nothing

pub type Typo =
  | unknown_command
  | unknown_household
  | named_twice
  | stray_share
  | bad_share
  | huge_ask  // It's a whole number, but larger than the whole crumb.

// The start of a name will do, since no two begin with the same letter.
fn parse_household(word: Str) -> Household {
  if word == "me" { return :you }
  Household.all.first_where(household => household.name.starts_with(word))
    else fail Typo.unknown_household
}

fn parse_share(word: Str) -> Morsels {
  number = word.to_int() else fail Typo.bad_share
  Morsels.of(number) else fail Typo.bad_share
}

// An ask that's too large is a different mistake from one that's malformed, however large it is.
fn parse_ask(word: Str) -> Morsels {
  parse_share(word) catch typo {
    digits = word.trim_prefix("+")
    is_whole_number = not digits.is_empty() and digits.bytes.all(byte => byte.is_digit())
    fail if is_whole_number { Typo.huge_ask } else { typo }
  }
}

pub spec fn names_each_once(hires: [Hire]) -> Bool {
  every later in 0..hires.size {
    every earlier in 0..later { hires[earlier].household != hires[later].household }
  }
}

fn parse_hires(words: [Str]) -> List<Hire> {
  claim if succeeds { names_each_once(result) }

  var hires = List<Hire>()
  for word in words {
    if word[0].is_letter() {
      household = parse_household(word)
      if hires.any(hire => hire.household == household) { fail Typo.named_twice }
      hires.push(Hire { household, share: none })
    } else {
      share = parse_share(word)
      edit latest = hires.last() else fail Typo.stray_share
      if latest.share is not none { fail Typo.stray_share }
      latest.share = share
    }
  }

  hires
}

pub fn parse(line: Str) -> Command {
  claim never panics
  claim if succeeds and result is :offer(hires) { names_each_once(hires) }

  plain = line.lower_ascii().replace(",", " ")
  words = plain.words().list()
  match words {
    [] => :nothing
    ["offer" | "o", ..] => :offer(parse_hires(words[1..]))
    ["bid" | "b", share] => :bid(parse_share(share))
    ["ask", share] => :ask(parse_ask(share))
    ["bid" | "b" | "ask", ..] => fail Typo.bad_share
    ["yes" | "y" | "accept"] => :yes
    ["no" | "n" | "refuse"] => :no
    ["quit" | "q"] => :quit
    ["?"] => :show(:help)
    [word] => :show(Page.from_name(word) else fail Typo.unknown_command)
    else => fail Typo.unknown_command
  }
}
