// Plays that are drawn at random from a seed.
import random
import ./play { Play }
import ./scripts { letters_of, play_of }

const alphabet = "abcdefghijklmnopqrstuvw"

// Returns a play of the brief's size, with twenty-three parts for nine actors. Some plays have
// pins, and some have actors who are ruled out.
pub fn full_size_play(seed: u64) -> Play {
  var rng = random.new(seed), lines = List<Text>()
  crowd = 3 + rng.below(5)
  for _ in 0..12 + rng.below(60 / crowd) {
    cast = List.filled_by(2 + rng.below(crowd), _ => 97 + rng.below(23))
    lines.push("scene {30 * (2 + rng.below(14))} +{letters_of(cast)}")
  }

  lines.insert(lines.size / 2, "intermission 900")
  var play = play_of(alphabet, 9, lines)
  for id in 97..120 {
    play.apply(:change_role(id, :change(30 * (1 + rng.below(8)))))
  }

  for lead in 0..rng.below(4) { play.apply(:set_pin(97 + lead, 201 + lead)) }
  for _ in 0..rng.below(3) * 3 {
    play.apply(:change_role(97 + rng.below(23), :is_ruled_out(201 + rng.below(9), true)))
  }

  play
}
