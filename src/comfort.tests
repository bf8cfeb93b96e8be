import ./sketches { built, sketch }

fn stacked() -> Layout {
  built(0, """
    aaa^
    bbb|
    ccc|
    .##|
    """)
}

test "each neighbor and each stair is a noise, and a loud neighbor is two" {
  expect measure(stacked(), [:aglet, :welt, :inkle]).map(home => home.noise) == [1, 2, 3]
  expect measure(stacked(), [:aglet, :hooper, :inkle]).map(home => home.noise) == [2, 2, 4]
}

test "rooms that meet at a corner don't hear each other" {
  plan = sketch(0, """
    aa.
    aa.
    ..b
    """)
  expect noise(plan, [:aglet, :hooper], 0) == 0
}

test "each wish is granted right up to its limit" {
  just = Comfort { squares: 3, light: 3, noise: 1, climb: 4 }
  not_quite = Comfort { squares: 3, light: 2, noise: 2, climb: 5 }
  expect Wish.all.all(wish => just.grants(wish) and not not_quite.grants(wish))
}

test "a household scores for its room, and only for what it wished for" {
  darners = Household {
    family: :darner,
    home: Comfort { squares: 4, light: 5, noise: 2, climb: 1 },
  }

  expect darners.got() == [:light] and darners.missed() == [:quiet] and darners.points() == 18
}

test "a family with no home misses everything" {
  darners = Household { family: :darner, home: none }
  expect darners.got().is_empty() and darners.missed() == [:light, :quiet] and darners.points() == 0
}
