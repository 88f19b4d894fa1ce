// The day that's being played.
import ./rules/days { replay, sausage_for }

pub live game = replay(:monday, sausage_for(:monday, 1).letters, [])
pub live preview = @game.preview(:cut([]))
