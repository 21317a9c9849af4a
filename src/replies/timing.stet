// Says what month it is, and that an order has come too early or too late.
import ../game { Turn }

pub fn date(turn: Turn) -> Text { "{game.month_of(turn).title}, year {game.year_of(turn)}" }

pub const nobody_yet = "Nobody has come yet. Type next to open the gates."
pub const too_late = "The competition is over."
