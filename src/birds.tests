test "the cards are numbered from 1 to 60, with the wrens weakest and the owls strongest" {
  expect deck().map(bird => bird.strength) == List.filled_by(60, at => at + 1)
  expect deck()[0].species == :wren and deck()[59].species == :owl
}

test "an eviction can pass from each species to the next weaker one" {
  for at in 1..Species.all.size {
    expect Species.all[at].narrowest <= Species.all[at - 1].widest
  }
}

test "no tenant widens a hole until it's of no use to anyone" {
  expect Species.all.all(species => species.widest + species.widens <= Species.owl.widest)
}
