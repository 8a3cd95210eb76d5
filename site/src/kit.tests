test "papers replace each other, unless they're being mixed" {
  var kit = Kit {}
  kit.choose_paper(:sky)
  expect kit.papers == [:sky]

  kit.set_mixing(true)
  kit.choose_paper(:sky)
  expect kit.papers == [:sky]
  for paper in [Paper.gold, Paper.fern, Paper.sky] { kit.choose_paper(paper) }
  expect kit.papers == [:gold, :fern]

  kit.set_mixing(false)
  expect kit.papers == [:fern]
}
