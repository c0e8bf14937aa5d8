import ./deck as decks
import ./history as histories

// Each of these is a text of the learner's that the report shows.
type Field = id | prompt | answer | typed

type Cards = Int where 1 <= it <= 6
type Length = Int where 200 <= it <= 2000

// Every card has a row in every section. In the card `at`, one field ends with `long`.
fn report_with(count: Cards, at: Int, field: Field, long: Str) -> Text {
  var cards = "id,prompt,answer\n", attempts = "date,card,typed,mark\n"
  for n in 0..count {
    [id, prompt, answer, typed] = Field.all.map(each => {
      "{each.name}{n}{if n == at and each == field { long } else { "" }}"
    }) else panic("there are four fields")

    cards.add("lost{id},{prompt},{answer}\ngained{id},{prompt},{answer}\n")
    attempts.add("2026-11-02,lost{id},{typed},pass\n2026-11-02,gained{id},{answer},fail\n")
    attempts.add("2026-11-02,gone{id},{typed},\n")
  }

  read = decks.read(cards)
  comparison(read, histories.remark(read, :qwerty, histories.read(attempts)), 1, has_forms: false)
}

test "a long text is shown in full, and makes only its own rows long" (
  count: Cards,
  pick: u8,
  field: Field,
  length: Length,
) {
  long = "ж".repeat(length)
  report = report_with(count, Int(pick) % count, field, long)
  expect report.contains(long)
  expect report.lines().all(line => line.contains(long) or line.size < 100)

  // Nothing else is lost or moved.
  expect cells(report.replace(long, "")) == cells(report_with(count, 0, field, ""))
}

fn cells(report: Str) -> List<Text> { report.lines().map(line => line.words().list().join(" ")) }
