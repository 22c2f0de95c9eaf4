fn symbols(text: Str) -> Text { read(text).map(entry => entry.symbol()).join(" ") }

test "chords are parted by spaces, line breaks and bar lines, and keep their spelling" {
  expect symbols("| Bb  Eb/G |\nF7 A#") == "B♭ E♭ F7 A♯"
  expect symbols("G|F#m||Bm7b5\r\n\tB♭m7♭5\u{a0}C♯/G♯@9") == "G F♯m Bm7♭5 B♭m7♭5 C♯"
  expect read(each("", " \n", "| |")) == []
}

test "characters that don't show are no mistake" {
  expect read("\u{200d}") == []
  expect symbols("G\u{200b} \u{200e} B♭\u{fe0f}m") == "G B♭m"
}

test "a flat belongs to the root wherever it can, and any letter takes either sign" {
  expect read("Bb5 Ab9 Cb E# Fb B#").map(entry => entry.chord.symbol()).join(" ")
    == "B♭5 A♭9 B F E C"
}

test "every chord that the page names is read back, with any bass note and pin" (pin: Fret) {
  for quality in Quality.all {
    for root in notes.pitch_classes {
      chord = Chord { root, quality }
      plain = Entry { chord, root_name: chord.root_name() }
      typed = chord.symbol().replace("♯", "#").replace("♭", "b")
      expect read("{chord.symbol()} {typed}/Db") == [plain, plain]
      expect read("{typed}@{pin} {typed}/F♯@{pin}") == List.filled(2, Entry { ..plain, pin })
    }
  }
}

test "the first word that isn't a chord is named as it was typed" {
  word = each(
    "Hm",
    "C@25",
    "g",
    "bb",
    "Gmaj",
    "GM7",
    "G##",
    "Bbb",
    "G7b9",
    "G,",
    "m7",
    "#",
    "Ǵ",
    "G/",
    "G/H",
    "G/b",
    "G/Bm",
    "C6/9",
    "G/B/D",
    "/B",
    "C@",
    "@3",
    "C@-1",
    "C@+3",
    "C@3.0",
    "C@3@3",
    "C@3/E",
    "C@99999999999999999999",
  )
  expect read("G {word} C X") fails Mistake.not_a_chord(word)
}

test "a 65th chord is one too many, unless a mistake comes before it" {
  full = "G C D G | ".repeat(16)
  expect read(full).size == 64
  expect read("{full}G") fails Mistake.too_many
  expect read("{full}G Hm") fails Mistake.too_many
  expect read("{full}Hm G") fails Mistake.not_a_chord("Hm")
}

test "any text gives chords, or names a word that it has, or has too many" (text: Text) {
  _ = read(text) catch mistake {
    expect match mistake {
      :not_a_chord(word) => text.contains(word) and not word.is_blank()
      :too_many => text.bytes.count(byte => byte is 'A'..='G') > 64
    }
  }
}
