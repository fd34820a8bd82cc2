fn faces_while_drying(word: Word, heat: Heat, water: Size) -> List<Text> {
  var stone = Stone { word, heat, known_to: :carp, water }, faces = List<Text>()
  while stone.water > 0 {
    stone.dry()
    faces.push(stone.face().utf8_lossy())
  }

  faces
}

expect faces_while_drying("PLUM", :warm, 10) == ["PLUM", "PlUm", "plum", "p.u.", "    "]
expect faces_while_drying("PLUM", :hot, 11) == ["PLUm", "plu.", "    "]
expect faces_while_drying("TEA", :cool, 4) == ["tea", "t.a", "t..", "   "]

test "each drop keeps one letter legible, and a letter that has dried stays dry" {
  word: Word = "ABCDEFGHIJKL"[..each(1..13)]
  water = each(0..30)
  drier = Stone { word, heat: :cool, known_to: :carp, water }.face()
  wetter = Stone { word, heat: :cool, known_to: :carp, water: water + 1 }.face()

  expect drier.count(mark => mark.is_letter()) == min(water, word.size)
  for i, mark in drier { expect wetter[i].is_letter() or not mark.is_letter() }
}
