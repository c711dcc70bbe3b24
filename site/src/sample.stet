// The play that a first visit opens with: twenty-three parts for nine actors, and one short.
import ./rules/outline { Kind, Outline, Place, RoleId, SectionId }
import ./rules/play { Play }
import ./rules/production { revise }
import ./rules/timing { Seconds }

const actors = ["Amara", "Ben", "Carys", "Dev", "Elena", "Frank", "Gwen", "Hugo", "Imogen"]

// Each role has the time that its costume takes.
const roles = [
  ("Loveday", "2:00"), ("Inspector", "3:00"), ("Jory", "1:30"), ("Tamsin", "3:00"),
  ("Captain", "3:00"), ("Vicar", "1:30"), ("Lady Vane", "6:00"), ("Old Zeb", "5:00"),
  ("Constable", "2:00"), ("First Mate", "2:00"), ("Cook", "2:00"), ("Cabin Boy", "1:00"),
  ("Stowaway", "1:30"), ("Postmistress", "2:30"), ("Fishwife", "2:00"), ("Doctor", "2:45"),
  ("Butler", "3:45"), ("Auctioneer", "2:00"), ("Magistrate", "4:00"), ("Clerk", "1:30"),
  ("Reporter", "2:15"), ("Ghost", "8:00"), ("Ferryman", "1:30"),
]

pub fn sample_play() -> Play {
  var draft = Draft { play: Play { title: "The Wreck of the Marigold", outline: Outline {} } }
  for name in actors { draft.play.apply(:add_actor(name)) }
  for (name, change) in roles {
    draft.play.apply(:add_role(name))
    draft.play.apply(:change_role(draft.role(name), :change(seconds(change))))
  }

  draft.write_act_one()
  draft.write_act_two()
  draft.add(:intermission, "", "15:00")
  draft.write_act_three()
  draft.pin("Loveday", "Amara")
  draft.pin("Inspector", "Frank")
  (revise(draft.play, []) catch _ { panic("the sample's pins agree") }).play
}

fn Draft.write_act_one(edit self) {
  @add(:act, "The Storm")
  @add(:scene, "On deck", enter: "Captain, First Mate")
  @add(:passage, "Rocks ahead", "3:00", enter: "Cabin Boy", exit: "Cabin Boy")
  @add(:passage, "Abandon ship", "3:30", enter: "Cook, Stowaway")
  @add(:scene, "The lamp room", "6:30", enter: "Old Zeb, Tamsin, Jory")
  @add(:scene, "The Pilchard Inn", enter: "Loveday")
  @add(
    :passage,
    "Last orders",
    "4:00",
    enter: "Vicar, Fishwife, Postmistress",
    exit: "Postmistress",
  )
  @add(:passage, "Barrels on the beach", "3:30", enter: "Jory, Constable", exit: "Fishwife, Vicar")
  @add(:passage, "A man half drowned", "4:30", enter: "Captain, Doctor")
}

fn Draft.write_act_two(edit self) {
  @add(:act, "The Search")
  @add(:scene, "The ferry", "4:30", enter: "Inspector, Ferryman")
  @add(:scene, "The crypt", enter: "Vicar")
  @add(:passage, "Forty coffins", "4:00", enter: "Loveday, Jory, Stowaway", exit: "Jory, Stowaway")
  @add(:passage, "A very sudden plague", "5:00", enter: "Inspector, Doctor")
  @add(:scene, "The auction", enter: "Auctioneer, Loveday, Fishwife")
  @add(:passage, "Lot one, a parrot", "3:30", enter: "Reporter, Tamsin", exit: "Reporter")
  @add(:passage, "The coffin leaks", "4:00", enter: "Inspector, Constable, Vicar")
  @add(:scene, "Tea at Vane Hall", "6:00", enter: "Lady Vane, Butler, Captain")
}

fn Draft.write_act_three(edit self) {
  @add(:act, "The Reckoning")
  @add(:scene, "The cliff path")
  @add(:passage, "A proposal, nearly", "5:00", enter: "Tamsin, Jory", exit: "Tamsin, Jory")
  @add(:passage, "The haunting", "4:30", enter: "Inspector, Ghost")
  @add(:scene, "The post office", enter: "Stowaway, Loveday")
  @add(:passage, "A letter, steamed open", "3:00", enter: "Postmistress", exit: "Postmistress")
  @add(:passage, "The stowaway's name", "2:00")
  @add(:scene, "The inquest", enter: "Magistrate, Clerk, Inspector, Loveday")
  @add(
    :passage,
    "Nobody saw a thing",
    "5:00",
    enter: "Old Zeb, Ferryman",
    exit: "Old Zeb, Ferryman",
  )
  @add(:passage, "The owner of the cargo", "5:30", enter: "Lady Vane, Stowaway")
  @add(:scene, "The morning tide", "4:00", enter: "Tamsin, Jory, Loveday, Inspector")
}

type Draft { play: Play, latest: SectionId? = none }

fn Draft.add(
  edit self,
  kind: Kind,
  title: Str,
  length: Str = "0:00",
  enter: Str = "",
  exit: Str = "",
) {
  id = @play.free_id()
  @play.apply(:add_section(kind, @play.outline.place_for(kind, @latest) else Place {}))
  if kind == :intermission { @play.apply(:move_section(id, Place {})) }
  @play.apply(:change_section(id, :title(title)))
  @play.apply(:change_section(id, :length(seconds(length))))
  @play.apply(:set_cues(id, :entrance, names(enter)))
  @play.apply(:set_cues(id, :exit, names(exit)))
  @latest = id
}

fn Draft.pin(edit self, role: Str, actor: Str) {
  @play.apply(:set_pin(@role(role), @play.actor_named(actor)))
}

fn Draft.role(self, name: Str) -> RoleId { @play.role_named(name) else panic("the role was added") }

fn seconds(text: Str) -> Seconds {
  timing.parse(text) else panic("the sample's times are valid")
}

fn names(list: Str) -> List<Text> { list.split(',').list().map(name => "{name}") }
