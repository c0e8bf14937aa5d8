import ./deck
import ./fixtures { forms_file, listed }
import ./forms as form_lists
import ./history as histories
import ./wording

const deck_file = "id,prompt,answer\ncats,,los gatos\ndog,,el perro\nsing,,cant[o]\n"
const sets = "plural: - -s; verb: -o -a; article: el los"

// Each mix-up is written as its set, the wanted form and the typed one, and then its words.
table Reply | card: Str | typed: Str   | mix_ups: Str {
  exact     | "dog"     | "el perro"   | ""
  typo      | "dog"     | "ek perrp"   | ""
  listed    | "sing"    | "los"        | ""
  gone      | "gone"    | "canta"      | ""
  singular  | "cats"    | "el gato"    | "article los el:el for los;plural -s -:gato for gatos"
  plural    | "dog"     | "los perros" | "article el los:los for el;plural - -s:perros for perro"
  noun      | "dog"     | "El PERRA"   | "verb -o -a:perra for perro"
  verb      | "sing"    | "yo canta"   | "verb -o -a:canta for canto"
  songs     | "sing"    | "cantos"     | "plural - -s:cantos for canto"
}

type Day = Int where 1 <= it <= 4
data Row { day: Day, reply: Reply, saved: histories.SavedMark? }

// Lives through the days in turn, and then lists the mix-ups from the highest count down.
fn model_tally(rows: [Row]) -> List<Text> {
  var events = List<Str>(), kinds = List<Str>(), lines = List<Text>()
  for day in 1..=4 {
    for row in rows {
      if row.day == day {
        events += row.reply.mix_ups.split(';').filter(event => event != "")
      }
    }
  }

  for event in events { kinds.push_unique(event.cut(':').0) }
  for times in reverse 1..=events.size {
    for kind in kinds {
      own = events.filter(event => event.cut(':').0 == kind)
      if own.size == times { lines.push("{times} {own[times - 1]}") }
    }
  }

  lines
}

test "the tally agrees with the model, whatever the order and the old marks" (rows: List<Row>) {
  var text = "date,card,typed,mark\n"
  for row in rows {
    text.add("2026-11-0{row.day},{row.reply.card},{row.reply.typed},{row.saved?.name else ""}\n")
  }

  cards = deck.read(deck_file, form_lists.read(forms_file(listed(sets))))
  tallies = tally(histories.remark(cards, :qwerty, histories.read(text)).remarked)
  lines = tallies.map(each => {
    kind = "{each.mix_up.set} {each.mix_up.wanted} {each.mix_up.typed}"
    "{each.times} {kind}:{wording.subject(each.latest)}"
  })

  expect lines == model_tally(rows)
}
