// Which names may be given to people.
import random
import unicode

const blanks = " \t\n\r\u{85}\u{a0}\u{1680}\u{2003}\u{200a}\u{2028}\u{202f}\u{205f}\u{2800}\u{3000}"
const unseen = "\u{0}\u{7f}\u{ad}\u{34f}\u{200b}\u{200d}\u{200e}\u{2060}\u{3164}\u{fe0f}\u{feff}\u{fff9}\u{fffc}\u{e0041}"

fn any_of(chars: Str, edit rng: random.Rng) -> Text {
  all = chars.chars.list()
  "{all[rng.below(all.size)]}"
}

// Types a name another way that reads the same. Each space becomes a run of blanks.
fn disguised(name: Str, edit rng: random.Rng) -> Text {
  var typed = ""
  for c in " {name} ".chars {
    if rng.below(3) == 0 { typed += any_of(unseen, edit rng) }
    if c != ' ' {
      typed.push_char(if rng.below(2) == 0 { unicode.upper_char(c) } else { c })
      continue
    }

    typed += any_of(blanks, edit rng)
    for _ in 0..rng.below(3) { typed += any_of("{blanks}{unseen}", edit rng) }
  }

  typed
}

// Each of these reads differently from the others.
const plain_names: [Str] = [
  "sam lee",
  "samlee",
  "sam le e",
  "sam-lee",
  "zoe",
  "zoe\u{308}",
  "李 明",
]

test "however two names are typed, the second is refused just if they read the same" (seed: u32) {
  var rng = random.new(seed)
  for first in plain_names {
    for second in plain_names {
      var db = State {}
      db.set_name("ann", disguised(first, edit rng))
      typed = disguised(second, edit rng)
      if first == second {
        expect db.set_name("bo", typed) fails e and e.kind is :invalid
      } else {
        expect db.set_name("bo", typed) succeeds
        expect db.names.get("bo") == typed
      }
    }
  }
}

test "names that an older release told apart may stay, but nobody else can take them" {
  var db = State {}
  db.names.put("ann", "Sam Lee")
  db.names.put("bo", "Sam  Lee")
  expect db.set_name("bo", "Sam  Lee") succeeds
  expect db.set_name("cy", "Sam   Lee") fails e and e.kind is :invalid
}
