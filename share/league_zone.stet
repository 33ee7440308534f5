// The league keeps one clock, so that "tonight" is the same night for everyone.
pub const league_zone = "America/Toronto"
