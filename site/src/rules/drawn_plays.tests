// Plays that are drawn at random from a seed.
import random
import ./outline { Kind }
import ./play { Edit, Play }
import ./production { Production, revise }
import ./scripts {
  actor_1, essential, letters_of, nth_actor, nth_role, play_of, role_a, role_b, ruled_out,
}
import ./write_out { WriteOut }

const alphabet = "abcdefghijklmnopqrstuvw"

// Returns a play of the brief's size, with twenty-three parts for nine actors. Some plays have
// pins, and some have actors who are ruled out.
pub fn full_size_play(seed: u64) -> Play {
  var rng = random.new(seed), lines = List<Text>()
  crowd = 3 + rng.below(5)
  for _ in 0..12 + rng.below(60 / crowd) {
    cast = List.filled_by(2 + rng.below(crowd), _ => nth_role(rng.below(23)))
    lines.push("scene {30 * (2 + rng.below(14))} +{letters_of(cast)}")
  }

  lines.insert(lines.size / 2, "intermission 900")
  var play = play_of(alphabet, 9, lines)
  for edit role in play.roles { role.change = 30 * (1 + rng.below(8)) }
  for lead in 0..rng.below(4) { play.apply(:set_pin(nth_role(lead), nth_actor(lead))) }
  for _ in 0..rng.below(3) * 3 {
    play.apply(ruled_out(nth_role(rng.below(23)), nth_actor(rng.below(9))))
  }

  play
}

// Marks anything from one of such a play's roles to most of them as essential.
pub fn draw_essentials(seed: u64) -> List<Edit> {
  var rng = random.new(~seed)
  count = 1 + rng.below(24)
  List.filled_by(count, _ => essential(nth_role(rng.below(23))))
}

// Returns a play of sixty sections for a few actors, up to nine for twenty-three roles. Some plays
// have lead-ins, pins, essential roles, and actors who are ruled out.
pub fn crowded_production(seed: u64, role_count: Size = 23) -> Production {
  var rng = random.new(seed), lines = List<Text>()
  (actor_count, has_lead_ins) = (2 + rng.below(role_count / 3 + 1), rng.below(3) == 0)
  crowd = 2 + rng.below(4)
  while lines.size < 59 {
    lead_in = if has_lead_ins { 30 * rng.below(5) } else { 0 }
    lines.push("scene {lead_in} +{draw_letters(edit rng, role_count, 2 + role_count / 4)}")
    for _ in 0..1 + rng.below(6) {
      (enters, exits) =
        (draw_letters(edit rng, role_count, crowd), draw_letters(edit rng, role_count, 2))
      lines.push("  passage {15 * (2 + rng.below(24))} +{enters} -{exits}")
    }
  }

  lines.truncate(59)
  lines.insert(
    lines[..30].find_last_where(it => it.starts_with("scene")) else 0,
    "intermission 900",
  )
  var play = play_of(alphabet.first_bytes(role_count), actor_count, lines)
  for edit role in play.roles { role.change = 30 * (1 + rng.below(8)) }
  for lead in 0..rng.below(3) { play.apply(:set_pin(nth_role(lead), nth_actor(lead))) }
  for _ in 0..rng.below(2) * rng.below(actor_count) {
    play.roles[rng.below(role_count)].is_essential = true
  }

  for _ in 0..rng.below(3) * 3 {
    (role, actor) = (nth_role(rng.below(role_count)), nth_actor(rng.below(actor_count)))
    play.apply(ruled_out(role, actor))
  }

  revise(play, []) catch _ { panic("no actor has two pins") }
}

fn draw_letters(edit rng: random.Rng, role_count: Size, limit: Int) -> Text {
  count = rng.below(limit)
  letters_of(Set.of(List.filled_by(count, _ => nth_role(rng.below(role_count)))).keys())
}

// Returns the lines of a small script for the roles a to e. It may have any kind of section in any
// place that takes it, and cuts, empty acts, lead-ins, and exits that have no entrance.
pub fn nested_lines(seed: u64) -> List<Text> {
  var rng = random.new(seed)
  count = 2 + rng.below(3)
  draw_lines(edit rng, [:act, :act, :act, :scene, :intermission], count)
}

// Casts such a script for two actors. Half the time, one is pinned to a and b if that can be
// played. A third of the plays have write-outs.
pub fn nested_production(seed: u64) -> Production {
  var play = play_of("abcde", 2, nested_lines(seed)), rng = random.new(seed)
  if seed % 3 == 0 {
    for _ in 0..3 { play.apply(:write_out(draw_write_out(edit rng, play))) }
  }

  pins: List<Edit> = if seed % 2 == 0 {
    [:set_pin(role_a, actor_1), :set_pin(role_b, actor_1)]
  } else {
    []
  }

  revise(play, pins) catch _ {
    revise(play, []) catch _ { panic("it has no pins") }
  }
}

pub fn draw_write_out(edit rng: random.Rng, play: Play) -> WriteOut {
  sections = play.outline.sections
  role = play.roles[rng.below(play.roles.size)].id
  WriteOut { role, section: sections.get(rng.below(sections.size + 1))?.id }
}

fn draw_lines(edit rng: random.Rng, kinds: [Kind], count: Int) -> List<Text> {
  var lines = List<Text>()
  for _ in 0..count {
    kind = kinds[rng.below(kinds.size)]
    lines.push(draw_line(edit rng, kind))
    inside = rng.below(4)
    nested = match kind {
      :act => draw_lines(edit rng, [:scene, :scene, :scene, :passage, :intermission], inside)
      :scene => draw_lines(edit rng, [:passage], inside)
      else => continue
    }

    lines += nested.map(line => "  {line}")
  }

  lines
}

fn draw_line(edit rng: random.Rng, kind: Kind) -> Text {
  length = [0, 0, 1, 59, 60, 200][rng.below(6)]
  enters =
    List.filled_by(rng.below(if kind == :scene { 3 } else { 2 }), _ => nth_role(rng.below(5)))
  exits = List.filled_by(rng.below(2), _ => nth_role(rng.below(5)))
  cut = if rng.below(10) == 0 { " cut" } else { "" }
  "{kind.name} {length} +{letters_of(enters)} -{letters_of(exits)}{cut}"
}

// Returns an edit of a kind that can call for another casting. It can't make two pins clash, so
// long as no actor has more than one.
pub fn draw_edit(edit rng: random.Rng, play: Play) -> Edit {
  section = play.outline.sections[rng.below(play.outline.sections.size)]
  (role, actor) = (play.roles[rng.below(play.roles.size)], play.actors[rng.below(play.actors.size)])
  match rng.below(8) {
    0 => :change_section(section.id, :is_cut(not section.is_cut))
    1 => :change_section(section.id, :length(30 * rng.below(10)))
    2 => :change_role(role.id, :change(60 * rng.below(10)))
    3 => ruled_out(role.id, play.proposal.get(role.id) else actor.id)
    4 => essential(role.id)
    5 if play.roles_pinned_to(actor.id).is_empty() => :set_pin(role.id, actor.id)
    6 => :set_margin(60 * rng.below(8))
    else => :set_cues(section.id, :entrance, [role.name])
  }
}
