// What a commissioner is told before a note, or before taking back a mark, about the games that it
// would use up. src/used_up.stet finds those.
import ../../src/games { ShownGame }
import ../../src/scheduling { UsedUpGame }
import ./game_parts { game_name }
import ./parts { club_text }

// A game that isn't marked yet may turn out not to have been played.
table Certainty | verb: Str | when_to_note: Str {
  all_played    | "would"   | "next"
  some_unmarked | "could"   | "once it's marked as played"
}

fn certainty_of(used_up: [ShownGame]) -> Certainty {
  if used_up.all(game => game.status is :played) { :all_played } else { :some_unmarked }
}

fn name_of(game: ShownGame) -> Text {
  if game.status is :played { game_name(game) } else { "{game_name(game)} (not marked yet)" }
}

pub fn note_warning(used_up: [ShownGame]) -> Text {
  certainty = certainty_of(used_up)
  subject = if used_up.size == 1 { "This" } else { "Any of these" }
  listed = used_up.map(game => "\n• {name_of(game)}").join("")
  "{subject} {certainty.verb} count as sat out in its place:{listed}\n\nIf they took the floor then too, you can note that game {certainty.when_to_note}."
}

pub fn take_back_warning(used_up: [UsedUpGame]) -> Text {
  var warning = "It won't count toward any suspension until it's marked as played again."
  if used_up.is_empty() { return warning }
  verb = certainty_of(used_up.map(it => copy it.game)).verb
  warning.add("\n\nThese {verb} count as sat out in its place, even if the player took the floor:")
  for UsedUpGame { player, game } in used_up {
    warning.add("\n• {player.name} (#{player.number}, {club_text(player)}): {name_of(game)}")
  }

  warning
}
