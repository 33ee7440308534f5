// Draws leagues whose names keep turning up inside one another, and in their clubs'.

table Word | text: Str {
  dan      | "Dan"
  daniel   | "Daniel"
  brendan  | "Brendan"
  hill     | "Hill"
  phillips | "Phillips"
  an       | "An"
  one      | "1"
}

type Words = List<Word> where 1 <= it.size <= 3
type Digit = Int where 0 <= it <= 2

// `rest` gives whatever else a player has, such as whether they're released.
data Entry { name: Words, club: Word, number: Digit, rest: ShownPlayer }

fn spelled(words: [Word]) -> Text { words.map(word => word.text).join(" ") }

fn shown(entry: Entry) -> ShownPlayer {
  var player = ShownPlayer { ..entry.rest, name: spelled(entry.name), number: entry.number }
  player.club.name = "The {entry.club.text}s"
  player
}

test "typing a player's name offers them first, or a namesake, however many others match" (
  entry: Entry,
  others: List<Entry>,
  is_crowded: Bool,
) {
  (wanted, name) = (shown(entry), spelled(entry.name))
  rival = ShownPlayer { ..wanted, name: "A {name}", is_released: false }
  everyone =
    others.map(shown) + List.filled(if is_crowded { most_offered } else { 0 }, rival) + [wanted]
  for typed in [
    copy name,
    name.upper_ascii(),
    name.replace(" ", ""),
    " {name.replace("n", "n  ")} ",
  ] {
    expect matching(everyone, typed).first()?.name == name
  }
}

test "next come those whose words begin that way, and each group goes by name, with the released last" (
  entries: List<Entry>,
  typed: Words,
) {
  (everyone, words) = (entries.map(shown), typed.map(word => word.text.lower_ascii()))
  var named = List<ShownPlayer>(), begun = List<ShownPlayer>(), others = List<ShownPlayer>()
  for player in everyone.sorted_by(player => (player.is_released, copy player.name)) {
    text = " {player.name} {player.club.name}".lower_ascii()
    unnumbered = words.filter(word => word != "{player.number}")
    if player.name == spelled(typed) {
      named.push(player)
    } else if unnumbered.all(word => text.contains(" {word}")) {
      begun.push(player)
    } else if unnumbered.all(word => text.contains(word)) {
      others.push(player)
    }
  }

  expected = named + begun + others
  expect matching(everyone, spelled(typed)) == expected[..min(expected.size, 30)]
}
