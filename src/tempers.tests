fn refusals_in_1000(temper: Temper, share: Morsels, price: Morsels) -> Int {
  var rng = random.new(1), refusals = 0
  for _ in 0..1000 {
    if not temper.accepts(share, price, edit rng) { refusals += 1 }
  }

  refusals
}

test "nobody refuses its asking price or more" {
  expect refusals_in_1000(each(Temper.all), each(20, 21, 1000), 20) == 0
}

test "a proud household refuses one morsel less" { expect refusals_in_1000(:proud, 19, 20) == 1000 }

test "the further below the price, the likelier a refusal" {
  // It may forgo 0 to 18 morsels, so the exact chances are (2/19)² and (10/19)².
  expect 3 <= refusals_in_1000(:easygoing, 18, 20) <= 25
  expect 230 <= refusals_in_1000(:easygoing, 10, 20) <= 325
  expect refusals_in_1000(:easygoing, 1, 20) == 1000
}

test "a speaker only squeezes those who might bend" {
  expect Temper.grasping.wage_for(:proud, 20) == 20
  expect Temper.grasping.wage_for(:easygoing, 20) == 10
  expect Temper.easygoing.wage_for(:anxious, 20) == 20
}
