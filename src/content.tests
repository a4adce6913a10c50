// Looks for a staging id at each position in turn.
fn has_staging_id(text: Str) -> Bool {
  for at in 0..=text.size - 36 {
    digits = text.bytes[at + 4..at + 36]
    if text.bytes[at..].starts_with("stg_") and digits.all(byte => "0123456789abcdef".has(byte)) {
      return true
    }
  }

  false
}

test "text and names are refused just when they hold a staging id, wherever it is" {
  // With one more digit, the long piece is an id's worth.
  pieces: List<Text> = ["", "stg_", "stg", "0123456789abcdef0123456789abcde", "f", "g", "é"]
  var texts: List<Text> = [""]
  for _ in 0..5 {
    texts = texts.flat_map(text => pieces.map(piece => text + piece))
  }

  expect texts.any(text => has_staging_id(text))
  for text in texts {
    expect (Prose.of(text) is none) == has_staging_id(text)
    expect (FieldName.of(text) is none) == (has_staging_id(text) or not (1 <= text.size <= 100))
  }
}

test "a size counts names, texts and labels, and 100 for each field and item" {
  labeled = Link { link: 1, label: "top" }
  cases: List<(Value<Int>, Int)> = [
    (:number(1), 104),
    (:text("é"), 106),
    (:link(labeled), 107),
    (:list([:text("ab"), :link(labeled), :link(Link { link: 1 })]), 409),
  ]

  for (value, size) in cases {
    var fields: Fields<Int> = Map()
    fields["name"] = value
    expect size_of(fields) == size
  }
}
