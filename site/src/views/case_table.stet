// A table of test cases, with each one's outcome and the conditions that it helps to show.
import fields
import extra/data_table
import ../logic/cases { Case, Condition, conditions, initial, letter }
import ../logic/rows { Rows }
import ../session
import ./formula { Letter }

// The largest truth table has 64 rows.
const one_page = data_table.Query { page_size: 100 }

data Line { position: Int, number: Int }
Line is fields.Fields

// `shows` has the conditions for each row. `actions` draws any buttons beside a case's number.
pub view CaseTable(label: Str, rows: Rows, shows: List<List<Condition>>, actions: view(Int, Case)) {
  live shown_conditions = conditions(session.round.count)
  live columns = [plain_column("number", "#")]
    + @shown_conditions.map(condition => plain_column(letter(condition), letter(condition)))
    + [plain_column("outcome", "Out"), plain_column("shows", "Shows")]
  live cases = rows.numbers.keys()
  live lines =
    List.filled_by(@cases.size, i => Line { position: i, number: rows.numbers[@cases[i]] })
  live table = data_table.table(@lines, line => "{line.number}", @columns, query: one_page)

  <data_table.Table table={@table} label={label} cards={false} class="case-table">
    view cell(line, field) {
      case = @cases.get(line.position) else return
      match field {
        "number" => <span class="case-number">
          <span>"{line.number}"</span> actions(line.number, case)
        </span>
        "outcome" => <Value is_on={session.round.rule.outcome(case)} class="outcome"/>
        "shows" => {
          for condition in shows.get(line.position) else [] { <Letter condition={condition}/> }
        }
        else => {
          condition = @shown_conditions.first_where(it => letter(it) == field) else return
          <Value is_on={case.is_on(condition)}/>
        }
      }
    }
  </data_table.Table>
}

fn plain_column(field: Str, label: Str) -> data_table.Column {
  data_table.column(field, label, has_data: false)
}

view Value(is_on: Bool, ...span) {<span class="value" class.on={is_on} ...>{initial(is_on)}</span>}
