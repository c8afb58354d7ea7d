// Tells the player if the game on the screen isn't all that was saved.
import ./journal { Damage }
import ./session

table words(damage: Damage) -> Str {
  :unreadable        => "Your saved game couldn't be read, so this is a new one."
  :partly_unreadable => "Part of your saved game couldn't be read, and was left out."
  :refused_moves     => "Some moves in your saved game weren't allowed, and were left out."
}

pub view Notice() {
  if session.damage is some(damage) { <p class="alert warning" role="alert">{words(damage)}</p> }
}
