test "a player is with their new club from the moment of the move" {
  (moved, released) = (Moment.epoch() + 24h, Moment.epoch() + 48h)
  earlier: List<Stay> = [
    Stay { club: "herons", until: moved },
    Stay { club: "otters", until: released },
  ]
  player = Player { name: "Eli", number: 9, club: "otters", is_released: true, earlier }
  expect player.roster_at(moved - 1ms) == "herons"
  expect player.roster_at(moved) == "otters" and player.roster_at(released - 1ms) == "otters"
  expect player.roster_at(released) is none
}
