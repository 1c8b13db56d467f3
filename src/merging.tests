// Each letter is a cell, and no letters are an absent row.
fn row(letters: Str) -> List<Text>? {
  if letters.is_empty() { none } else { letters.char_list().map(letter => "{letter}") }
}

// The conflicts, and the row with each side preferred.
fn merged(was: Str, trial: Str, under: Str) -> (List<Conflict>, List<Text>) {
  (
    conflicts(row(was), row(trial), row(under)),
    Side.all.map(side => combine(row(was), row(trial), row(under), side)?.join("") else ""),
  )
}

test merged {
  "kab", "kXb", "kaY"    => ([], ["kXY", "kXY"])
  "kab", "kXY", "kXb"    => ([], ["kXY", "kXY"])
  "kabc", "kXYc", "kZbW" => ([:cell(1)], ["kXYW", "kZYW"])
  "", "kab", ""          => ([], ["kab", "kab"])
  "", "", "kab"          => ([], ["kab", "kab"])
  "", "kabc", "kXbY"     => ([:cell(1), :cell(3)], ["kabc", "kXbY"])
  "kab", "", "kab"       => ([], ["", ""])
  "kab", "kab", ""       => ([], ["", ""])
  "kab", "", ""          => ([], ["", ""])
  "kab", "", "kXb"       => ([:deletion], ["", "kXb"])
  "kab", "kXb", ""       => ([:deletion], ["kXb", ""])
}
