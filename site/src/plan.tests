fn plan_of(sites: [(Span, Int)]) -> Plan {
  var plan = Plan()
  for (span, middle) in sites { plan = plan.after(:place(Site { middle, span })) }
  plan
}

test nearest_middle {
  563.0 => 560
  565.1 => 570
  -12.0 => -10
}

test "rims may be a little apart, but may not touch or cross" {
  expect plan_of([(:medium, 320), (:medium, 190)]).sites.size == 2
  expect plan_of([(:medium, 320), (:medium, each(200, 320, 440))]) fails :rims_meet
  expect plan_of([(:medium, 320), (:medium, 190)]).after(:move(1, 200)) fails :rims_meet
}

test "a rim may reach a wall, but not pass it" {
  expect plan_of([(:medium, 60), (:medium, 580)]).sites.size == 2
  expect plan_of([each((Span.large, 570), (Span.small, 40), (Span.small, -500))]) fails :past_wall
}

test "a sixth crater is refused, wherever it goes" {
  full = plan_of([50, 150, 250, 350, 450].map(middle => (Span.small, middle)))
  expect full.after(:place(Site { middle: each(550, 450, 640), span: :small })) fails :sixth_crater
}

test "colors run from left to right, whatever the order, and follow a move or a removal" {
  plan = plan_of([(:small, 350), (:small, 50), (:small, 450), (:small, 250), (:small, 150)])
  expect plan.craters().map(it => it.pigment) == [:cobalt, :coral, :orchid, :jade, :saffron]
  expect plan.after(:move(1, 560)).after(:remove(3)).after(:swap(0)).craters() == [
    Crater { pigment: :cobalt, middle: 560, radius: 45 },
    Crater { pigment: :saffron, middle: 350, radius: 45 },
    Crater { pigment: :jade, middle: 450, radius: 45 },
    Crater { pigment: :coral, middle: 150, radius: 45 },
  ]
}
