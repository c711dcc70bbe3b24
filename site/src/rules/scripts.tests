// A shorthand for the outlines, the roles and the actors in tests.
import ./company { Actor, ActorId, Role }
import ./doubling { Part }
import ./outline { Kind, Outline, RoleId, Section, SectionId }
import ./play { Edit, Play }
import ./running_order { RunningOrder }
import ./timing { Seconds }

// A role's id is the code of its letter. The ids below those are for sections.
pub const role_a = 97
pub const role_b = role_a + 1
pub const role_c = role_a + 2

// These are the actors whom `play_of` names "Actor 1" and so on.
pub const actor_1 = 201
pub const actor_2 = actor_1 + 1
pub const actor_3 = actor_1 + 2

pub const first_free_id = 300

// Nothing in a short script has this id.
pub const unknown_id = role_a - 1

// Both of these count from 0.
pub fn nth_role(index: Int) -> RoleId { role_a + index }
pub fn nth_actor(index: Int) -> ActorId { actor_1 + index }

pub fn essential(role: RoleId, is_essential: Bool = true) -> Edit {
  :change_role(role, :is_essential(is_essential))
}

pub fn ruled_out(role: RoleId, actor: ActorId, is_ruled_out: Bool = true) -> Edit {
  :change_role(role, :is_ruled_out(actor, is_ruled_out))
}

// Each line is a section, such as "  scene 60 +ab -a cut", which lasts 60 seconds, brings on the
// roles a and b, sends a off, and is cut. Its id is its line's number, from 1.
pub fn outline_of(lines: [Text]) -> Outline {
  var sections = List<Section>(), parents = List<SectionId>()
  for index, line in lines {
    parents.truncate((line.size - line.trim().size) / 2)
    sections.push(Section { ..section_of(line), id: id_of_line(index + 1), parent: parents.last() })
    parents.push(id_of_line(index + 1))
  }

  Outline { sections }
}

// A long script skips the ids that are for roles and actors.
fn id_of_line(number: Int) -> SectionId {
  if number < role_a { number } else { first_free_id + number - role_a }
}

fn section_of(line: Str) -> Section {
  words = line.trim().split(' ').list()
  kind = Kind.from_name(words[0]) else panic("no such kind")
  var section = Section { id: 0, kind, title: "" }
  for word in words[1..] {
    if word.strip_prefix("+") is some(letters) {
      section.enters = roles(letters)
    } else if word.strip_prefix("-") is some(letters) {
      section.exits = roles(letters)
    } else if word == "cut" {
      section.is_cut = true
    } else {
      section.length = Seconds.of(word.to_int() else -1) else panic("not a length")
    }
  }

  section
}

pub fn roles(letters: Str) -> List<RoleId> { letters.bytes.map(letter => Int(letter)) }

pub fn letters_of(ids: [RoleId]) -> Text { ids.map(id => "{Char(u8(id))}").join("") }

// Returns a part for each letter, whose costume takes a minute.
pub fn parts_of(letters: Str, lines: [Text]) -> List<Part> {
  order = RunningOrder.of(outline_of(lines))
  roles(letters).map(id => Part { role: role_of(id), pin: none, stints: order.stints_of(id) })
}

pub fn role_of(id: RoleId) -> Role { Role { id, name: letters_of([id]), change: 60 } }

// A scene for generated tests. With so few roles and lengths, clashes and near misses are common.
pub data Sketch { length: Length, on_stage: List<Letter> } where on_stage.size <= 3
pub type Letter = a | b | c | d | e

pub fn Letter.role(self) -> RoleId { nth_role(Int(self)) }

pub table Length | seconds: Seconds {
  instant        | 0
  brief          | 1
  almost_enough  | 59
  enough         | 60
  long           | 200
}

pub fn lines_of(sketches: [Sketch]) -> List<Text> {
  sketches.map(it => "scene {it.length.seconds} +{it.on_stage.map(letter => letter.name).join("")}")
}

pub fn play_of(letters: Str, actor_count: Size, lines: [Text]) -> Play {
  Play {
    outline: outline_of(lines),
    roles: roles(letters).map(role_of),
    actors: List.filled_by(actor_count, i => Actor { id: nth_actor(i), name: "Actor {i + 1}" }),
    next_id: max(first_free_id, id_of_line(lines.size + 1)),
  }
}
