fn rounded(path: Str) -> Text {
  path.words().list().map(word => word.to_float()?.to_fixed(2) else "{word}").join(" ")
}

test "a calm face is green and smiles, and one that's out of patience is red and frowns" {
  expect (face_color(1.0), face_color(0.0)) == ((114.0, 90, 64), (4.0, 90, 64))
  expect rounded(mouth_path(1.0)) == "M -3.80 2.40 q 3.80 4.80 7.60 0.00"
  expect rounded(mouth_path(0.0)) == "M -3.80 4.80 q 3.80 -4.80 7.60 0.00"
}
