import ../rules/posters { Legibility, Poster }

test "the card gives the words only once they're legible, and otherwise says what to do" {
  (poster, legibility, expected) = each(
    (Poster.hurry, Legibility.legible, "“HURRY AND STAY YOUNG”"),
    (:hurry, :too_small, "The ink shows! Keep this speed until the letters look big enough."),
    (:hurry, :too_red, "Too red to see. Walk toward it faster."),
    (:hurry, :too_violet, "Now it's too violet to see. Slow down."),
    (:farewell, :too_red, "Now it's too red to see. Slow down."),
    (:farewell, :too_violet, "Too violet to see. Hurry away from it, and look back."),
  )
  expect advice(Glimpse { poster, wavelength: 0.0, legibility }) == expected
}
