import ./scripts { play_of }

// With two letters, names often begin with one another or contain one another.
type Letter = Int where 0 <= it <= 3
type Word = List<Letter> where 1 <= it.size <= 3

fn spell(word: Word) -> Text { word.map(letter => ["a", "b", "A", "B"][letter]).join("") }

fn play_with(names: [Text]) -> Play {
  var play = play_of("", 0, [])
  for name in names { play.apply(:add_role(name)) }

  play
}

test "Enter takes the name itself, or else one that begins with it, or else a new role" (
  roles: List<(Word, Bool)>,
  word: Word,
) {
  (play, typed) = (play_with(roles.map(it => spell(it.0))), spell(word))
  known = play.roles.map(role => role.name)
  chosen = known.filter(name => roles.any(it => it.1 and spell(it.0) == name))
  offered = names_for(play, chosen, typed)

  lower = typed.lower_ascii()
  same = known.filter(name => name.lower_ascii() == lower)
  starting = known.filter(name => name.lower_ascii().starts_with(lower))
  expect offered.first()
    == (same + starting.filter(name => not chosen.has(name)) + starting + [typed]).first()

  // The others can still be picked, and nothing is listed twice.
  others = known.filter(name => name.lower_ascii().contains(lower) and not chosen.has(name))
  wanted = Set.of(offered[..1] + others + if same.is_empty() { [typed] } else { [] })
  expect offered.sorted() == wanted.keys().sorted()
}

test "the start of a name is found without its accents, but another spelling can be added" {
  play = play_with(["Noémi", "Émile"])
  expect names_for(play, [], "EMI") == ["Émile", "Noémi", "EMI"]
  expect names_for(play, [], "Emile") == ["Émile", "Emile"]
}

test "with nothing typed, it offers all who aren't there yet" {
  expect names_for(play_with(["King", "Fool", "Ghost"]), ["Fool"], "") == ["King", "Ghost"]
}

test "what can't be seen isn't the start of anyone's name" {
  expect names_for(play_with(["King"]), [], each("\u{200b}", "\u{a0}")).first() != "King"
}
