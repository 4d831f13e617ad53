expect parse("  YES ") == :yes
expect parse("refuse") == :no
expect parse(each("yes", "y", "accept")) == :yes
expect parse(each("no", "n", "No")) == :no
expect parse("bid 12") == :bid(12)
expect parse("bid") fails :bad_share
expect parse(each("ask 24", "ASK +24", "ask 024")) == :ask(24)
expect parse(each("ask 1001", "ask 99999999999999999999")) fails :huge_ask
expect parse(each("ask", "ask many", "ask -1", "ask +", "ask 1.5", "ask 1 2")) fails :bad_share
expect parse("") == :nothing
expect parse("road") == :show(:road)
expect parse("yes please") fails :unknown_command
expect parse("haul") fails :unknown_command

test "names may be short, and shares may be left out" {
  expect parse("Offer a 12, Bram me 0") == :offer([
    Hire { household: :acorn, share: 12 },
    Hire { household: :bramble, share: none },
    Hire { household: :you, share: 0 },
  ])
}

test "shares are whole morsels" {
  share = each("1.5", "-1", "1/2", "3x", "1001", "99999999999999999999", "½")
  expect parse("offer acorn {share}") fails :bad_share
}

expect parse("offer zinnia 3") fails :unknown_household
expect parse("offer acorn 3 a 4") fails :named_twice
expect parse("offer 3 acorn") fails :stray_share
expect parse("offer acorn 3 4") fails :stray_share

test "no line makes the reader panic" (start: Bool, line: Text) {
  _ = parse(if start { "offer {line}" } else { line }) catch _ { return }
}

test "a bid, an ask or an offer is read as it was typed" (
  bid: Morsels,
  hires: List<Hire>,
  is_short: Bool,
) {
  expect parse("bid {bid}") == :bid(bid)
  expect parse("ask {bid}") == :ask(bid)

  var line = "offer"
  for hire in hires {
    name = hire.household.name
    line.add(" {if is_short { name[..1] } else { name }}")
    if hire.share is some(share) { line.add(" {share}") }
  }

  if Set.of(hires.map(hire => hire.household)).size == hires.size {
    expect parse(line) == :offer(hires)
  } else {
    expect parse(line) fails :named_twice
  }
}
