import ./ingredients { Ingredient }

fn piece(ingredient: Ingredient, x: F32, size: F32) -> Piece {
  Piece { ingredient, at: vec2(x, 0), facing: vec2(0.6, 0.8), size, seed: 0.5 }
}

test "a pea crumbles into a green disk of specks" {
  picture = Picture([piece(:pea, 300, 80)])

  // The disk's area is 20,106, and each speck stands for 64 of that.
  expect 305 <= picture.homes.size <= 323
  expect picture.homes.all(home => (position(home) - vec2(300, 0)).length() < 80)
  expect picture.colors.all(color => color.g > color.r and color.g > color.b)
}

test "where pieces overlap there's one speck, with the upper piece's color" {
  picture = Picture([piece(:pea, 0, 40), piece(:carrot, 0, 90)])
  expect Set.of(picture.homes).size == picture.homes.size
  expect picture.colors.all(color => color.r > color.g)
}

test "every ingredient has some specks, and fits within its extent" {
  sample = piece(each(Ingredient.all), 0, 135)
  expect Picture([sample]).homes.size > 200
  for degrees in 0..360 {
    expect sample.outside(shading.direction(F32(degrees).to_radians()) * sample.extent()) > 0
  }
}
