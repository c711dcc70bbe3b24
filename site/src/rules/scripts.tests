// A shorthand for the outlines in tests.
import ./company { Actor, Role }
import ./doubling { Part }
import ./outline { Kind, Outline, RoleId, Section, SectionId }
import ./play { Play }
import ./running_order { RunningOrder }
import ./timing { Seconds }

// Each line is a section, such as "  scene 60 +ab -a cut", which lasts 60 seconds, brings on the
// roles a and b, sends a off, and is cut. Its id is its line's number, from 1.
pub fn outline_of(lines: [Text]) -> Outline {
  var sections = List<Section>(), parents = List<SectionId>()
  for index, line in lines {
    parents.truncate((line.size - line.trim().size) / 2)
    sections.push(Section { ..section_of(line), id: id_of_line(index + 1), parent: parents.last() })
    parents.push(id_of_line(index + 1))
  }

  Outline { sections }
}

// A long script skips the ids from 97 to 299, which are for roles and actors.
fn id_of_line(number: Int) -> SectionId {
  if number < 97 { number } else { number + 203 }
}

fn section_of(line: Str) -> Section {
  words = line.trim().split(' ').list()
  kind = Kind.from_name(words[0]) else panic("no such kind")
  var section = Section { id: 0, kind, title: "" }
  for word in words[1..] {
    if word.strip_prefix("+") is some(letters) {
      section.enters = roles(letters)
    } else if word.strip_prefix("-") is some(letters) {
      section.exits = roles(letters)
    } else if word == "cut" {
      section.is_cut = true
    } else {
      section.length = Seconds.of(word.to_int() else -1) else panic("not a length")
    }
  }

  section
}

// A role's id is the code of its letter.
pub fn roles(letters: Str) -> List<RoleId> { letters.bytes.map(letter => Int(letter)) }

pub fn letters_of(ids: [RoleId]) -> Text { ids.map(id => "{Char(u8(id))}").join("") }

// Returns a part for each letter, whose costume takes a minute.
pub fn parts_of(letters: Str, lines: [Text]) -> List<Part> {
  order = RunningOrder.of(outline_of(lines))
  roles(letters).map(id => Part { role: role_of(id), pin: none, stints: order.stints_of(id) })
}

pub fn role_of(id: RoleId) -> Role { Role { id, name: letters_of([id]), change: 60 } }

// A scene for generated tests. With so few roles and lengths, clashes and near misses are common.
pub data Sketch { length: Length, on_stage: List<Letter> } where on_stage.size <= 3
pub type Letter = a | b | c | d | e

pub table Length | seconds: Seconds {
  instant        | 0
  brief          | 1
  almost_enough  | 59
  enough         | 60
  long           | 200
}

pub fn lines_of(sketches: [Sketch]) -> List<Text> {
  sketches.map(it => "scene {it.length.seconds} +{it.on_stage.map(letter => letter.name).join("")}")
}

// Returns a play whose actors are numbered from 201.
pub fn play_of(letters: Str, actor_count: Size, lines: [Text]) -> Play {
  Play {
    outline: outline_of(lines),
    roles: roles(letters).map(role_of),
    actors: List.filled_by(actor_count, i => Actor { id: 201 + i, name: "Actor {i + 1}" }),
    next_id: max(300, id_of_line(lines.size + 1)),
  }
}
