// These tests run `remark` on generated files, and compare its lists of cards with a plain model's.
import random
import server/scenarios
import ./commands { vocab }

// Each card has a word of its own, and the ids are easy to confuse. `gone` isn't in the deck.
table Card | id: Str | stem: Str | swapped_stem: Str {
  speak    | "a"     | "habl"    | "hbal"
  dream    | "A"     | "sueñ"    | "seuñ"
  sing     | "á1"    | "cant"    | "cnat"
  gone     | "a1"    | "bail"    | "bial"
}

const deck_file = """
  id,prompt,answer
  a,speak,(yo) habl[o]
  A,dream,(yo) sueñ[o]
  á1,sing,(yo) cant[o]

  """

table Reply    | passes_old_check: Bool | passes_now: Bool {
  exact        | true                   | true
  wrong_ending | true                   | false
  swapped      | false                  | true
  short        | false                  | true
  blank        | false                  | false
}

// Oldest first. Comparing only their days, or only their months, gives another order.
const dates = ["1999-12-31", "2026-02-10", "2026-10-02", "2999-01-01"]

type Day = Int where 0 <= it < 4
data Row { card: Card, day: Day, reply: Reply, saved: Bool? }

fn Row.typed(self) -> Text {
  match @reply {
    :exact => "Yo {@card.stem}o!"
    :wrong_ending => "yo {@card.stem}a"
    :swapped => "yo {@card.swapped_stem}o"
    :short => "{@card.stem}o"
    :blank => "?"
  }
}

fn Row.line(self) -> Text {
  mark = match @saved {
    some(true) => "pass"
    some(false) => "fail"
    none => ""
  }

  "{dates[@day]},{@card.id},{@typed()},{mark}\n"
}

fn model_section(title: Str, heading: Str, lines: [Text]) -> Text {
  if lines.is_empty() { return "{title}: none" }
  "{title}: {lines.size}\n{heading}\n{lines.join("\n")}"
}

fn model_sources(rows: [Row]) -> Text {
  saved = rows.count(row => row.card != :gone and row.saved is not none)
  worked_out = rows.count(row => row.card != :gone and row.saved is none)
  "Old marks: {saved} saved, {worked_out} worked out again"
}

// Lives through the days in turn, and counts the passes in a row.
fn model_lists(rows: [Row], streak: Size) -> Text {
  var in_order = List<Row>(), cards = List<Card>()
  for day in 0..dates.size { in_order += rows.filter(row => row.day == day) }
  for row in in_order { cards.push_unique(row.card) }

  var gained = List<Text>(), lost = List<Text>()
  for card in cards.filter(card => card != :gone) {
    own = in_order.filter(row => row.card == card)
    var old_run = 0, new_run = 0
    for row in own {
      old_run = if row.saved else row.reply.passes_old_check { old_run + 1 } else { 0 }
      new_run = if row.reply.passes_now { new_run + 1 } else { 0 }
    }

    line = "{card.id} {card.name} yo {card.stem}o"
    mistakes = own.last_items(streak).filter(row => not row.reply.passes_now)
    if old_run < streak <= new_run { gained.push(line) }
    if new_run < streak <= old_run {
      lost.push("{line} {mistakes.map(row => row.typed()).join("; ")}")
    }
  }

  model_section("Learned after all", "card prompt answer", gained)
    + "\n\n"
    + model_section("Wrongly counted as learned", "card prompt answer you typed", lost)
}

fn expect_model_lists(rows: [Row]) {
  attempts = "date,card,typed,mark\n" + rows.map(row => row.line()).join("")
  for streak in 1..=3 {
    result = vocab("remark deck attempts --streak {streak}", deck_file, attempts)
    expect result.exit_code == 0
    lines = result.stdout.lines().map(line => line.words().list().join(" "))
    expect lines[0] == "Attempts marked again: {rows.count(row => row.card != :gone)}"
    expect lines[4] == model_sources(rows)
    start = lines.find_where(line => line.starts_with("Learned")) else panic("there's no list")
    expect lines[start..].join("\n") == model_lists(rows, streak)
  }
}

type Rows = List<Row> where it.size <= 30

test "the lists of cards agree with the model" (rows: Rows) with scenarios {
  set_time_limit(120s)
  expect_model_lists(rows)
}

// A sort may keep ties in order on a short list, and not on a long one.
test "they agree when each day has dozens of attempts, in any order" (seed: u64) with scenarios {
  set_time_limit(120s)
  var rng = random.new(seed), rows = List<Row>()
  for _ in 0..200 {
    rows.push(Row {
      card: Card.all[rng.below(Card.all.size)],
      day: rng.below(dates.size),
      reply: Reply.all[rng.below(Reply.all.size)],
      saved: if rng.below(2) == 0 { none } else { rng.below(4) > 0 },
    })
  }

  expect_model_lists(rows)
}
