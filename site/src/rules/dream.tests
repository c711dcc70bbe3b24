// A Midsummer Night's Dream, which has 22 roles and runs for 2:22:00.
import ./outline { Kind, Outline, Place, SectionId }
import ./play { Play }
import ./production { Production, revise }
import ./timing

const groups = [
  ("the lovers", "Lysander, Demetrius, Hermia, Helena"),
  ("the players", "Quince, Bottom, Flute, Snout, Snug, Starveling"),
  ("the attendants", "Peaseblossom, Cobweb, Moth, Mustardseed"),
]

pub fn dream(actor_count: Size) -> Production {
  var play = Play { title: "The Dream", outline: Outline {} }
  add_act(edit play, [
    "2 + Theseus, Hippolyta, Philostrate - Philostrate"
      + " | 6 + Egeus, Hermia, Lysander, Demetrius - Theseus, Hippolyta, Egeus, Demetrius | 3"
      + " | 3 + Helena - Hermia, Lysander | 2",
    "6 + the players",
  ])
  add_act(edit play, [
    "3 + Puck, Fairy | 5 + Oberon, Titania - Titania, Fairy | 2 - Puck"
      + " | 3 + Demetrius, Helena - Demetrius, Helena | 2 + Puck",
    "2 + Titania, the attendants - the attendants | 1 + Oberon - Oberon"
      + " | 2 + Lysander, Hermia | 1 + Puck - Puck | 1 + Demetrius, Helena - Demetrius"
      + " | 3 - Helena, Lysander | 1",
  ])
  add_act(edit play, [
    "4 + Titania, the players | 3 + Puck - Puck, Quince, Flute, Snout, Snug, Starveling | 2"
      + " | 2 + the attendants",
    "2 + Oberon, Puck | 4 + Demetrius, Hermia - Hermia | 4 + Lysander, Helena"
      + " | 9 + Hermia - the lovers | 3 - Oberon | 4 + the lovers",
  ])
  _ = add(edit play, :intermission, none)
  add_act(edit play, [
    "3 + the lovers, Titania, Bottom, Oberon, the attendants - the attendants"
      + " | 3 + Puck - Puck, Oberon, Titania"
      + " | 5 + Theseus, Hippolyta, Egeus - Theseus, Hippolyta, Egeus | 1 - the lovers | 2",
    "1 + Quince, Flute, Snout, Starveling, Snug | 2 + Bottom",
  ])
  add_act(edit play, [
    "2 + Theseus, Hippolyta, Philostrate | 4 + the lovers - Philostrate"
      + " | 14 + the players - the players | 1 - Theseus, Hippolyta, the lovers | 1 + Puck"
      + " | 2 + Oberon, Titania - Oberon, Titania | 1",
  ])

  for edit role in play.roles { role.change = 60 }
  for number in 1..=actor_count { play.apply(:add_actor("Actor {number}")) }
  revise(play, []) catch _ { panic("it has no pins") }
}

// Each scene lists its passages, with their minutes, who enters (+) and who exits (-).
fn add_act(edit play: Play, scenes: [Text]) {
  act = add(edit play, :act, none)
  for passages in scenes {
    scene = add(edit play, :scene, act)
    for passage in passages.split_text(" | ") {
      (opening, exits) = passage.cut_text(" - ")
      (minutes, enters) = opening.cut_text(" + ")
      id = add(edit play, :passage, scene)
      play.apply(:change_section(id, :length(timing.parse(minutes) else panic("it's a time"))))
      play.apply(:set_cues(id, :entrance, names_in(enters else "")))
      play.apply(:set_cues(id, :exit, names_in(exits else "")))
    }
  }
}

fn add(edit play: Play, kind: Kind, parent: SectionId?) -> SectionId {
  id = play.free_id()
  play.apply(:add_section(kind, Place { parent }))
  id
}

pub fn names_in(list: Str) -> List<Text> {
  var text = "{list}"
  for (group, members) in groups { text = text.replace(group, members) }
  text.split_text(", ").list().map(name => "{name}")
}

test "nine actors leave seven of its roles uncovered" {
  casting = dream(9).casting
  expect (casting.parts.size, casting.uncovered().size) == (22, 7)
  expect timing.clock(casting.order.length()) == "2:22:00"
}
