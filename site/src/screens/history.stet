// The latest attempts, as a table.
import fields
import extra/data_table
import ../rules/record { Attempt, Record, Verdict }
import ../rules/diagnosis { factor_of }
import ./words

pub data Entry {
  number: Int,
  task: Text,
  hold: Text,
  lift: Int,
  line: Text,
  head: Text,
  result: Text,
}

pub Entry is fields.Fields

fn entry(number: Int, attempt: Attempt) -> Entry {
  exercise = attempt.exercise
  Entry {
    number,
    task: if attempt.answer is :lifted(lift) { "Chose {lift}°" } else { "Sketched" },
    hold: words.hold_name(exercise.cut.hold),
    lift: exercise.cut.lift,
    line: words.line_name(exercise.cut.tilt),
    head: words.head_name(exercise.head),
    result: match attempt.verdict {
      :passed => "Passed"
      :misread(misreading) => "Misread {words.factor_name(factor_of(misreading))}"
      :unexplained => "Missed"
    },
  }
}

fn entries(record: Record) -> List<Entry> {
  first_number = record.answered - record.attempts.size + 1
  List.filled_by(record.attempts.size, i => entry(first_number + i, record.attempts[i])).reversed()
}

pub view History(record: Record) {
  live columns = [
    data_table.column("number", "Exercise"),
    data_table.column("hold", "Hold"),
    data_table.column("lift", "Lift (°)"),
    data_table.column("line", "Line"),
    data_table.column("head", "Head"),
    data_table.column("task", "Answer"),
    data_table.column("result", "Result"),
  ]
  live table = data_table.table(entries(record), row => "{row.number}", @columns)

  <section class="history">
    <h2>"Latest exercises"</h2>
    <data_table.Table table={@table} label="Latest exercises"/>
    <data_table.Footer table={@table}/>
  </section>
}
