// A teacher's requests and loans, and the register of the whole school's.
import extra/data_table { DataTable }
import widgets/tabs
import ../../../share/wording { date_text }
import ../../../src/loan_lists { LoanCard }
import ../layout { Shell }
import ./loan_card { LoanView }

table Shelf | title: Str     | when_empty: Str {
  waiting   | "Waiting"      | "No request is waiting. To make one, go to Home and choose Borrow."
  agreed    | "Agreed"       | "You have no loans coming up."
  earlier   | "Earlier"      | "Loans that are over, declined or cancelled will be kept here."
  school    | "Whole school" | "No period has been lent yet."
}

fn shelf_of(loan: LoanCard) -> Shelf {
  match loan.stage {
    :waiting => :waiting
    :agreed => :agreed
    else => :earlier
  }
}

view LoansScreen(edit show: Shelf = :waiting) at "/loans" in Shell {
  live mine = await Server.loan_lists.mine()
  live shelved = @mine.filter(loan => shelf_of(loan) == @show)

  <title>"Loans"</title>
  <main class="flow">
    <header><h1>"Loans"</h1></header>
    <tabs.Tabs
      id="shelves"
      aria-label="Loans"
      items={Shelf.all}
      selected={@show}
      on.select={@show = value}
    >
      view label(shelf) {
        count = @mine.count(loan => shelf_of(loan) == shelf)
        if count > 0 and shelf != :earlier { "{shelf.title} ({count})" } else { "{shelf.title}" }
      }
    </tabs.Tabs>
    <tabs.Panel id="shelves" class="stack">
      if @show is :school {
        <Register/>
      } else {
        if @shelved.is_empty() { <p class="empty">{@show.when_empty}</p> }
        for loan in if @show is :earlier { @shelved.reversed() } else { @shelved } {
          <LoanView loan={loan}/>
        }
      }
    </tabs.Panel>
  </main>
}

view Register() {
  live lines = Server.loan_lists.register()
  live columns = [
    data_table.column("date", "Date"),
    data_table.column("period", "Period"),
    data_table.column("class_name", "Class", filter: true, cell_class: "wrap"),
    data_table.column("lender", "Lent by", filter: true, cell_class: "wrap", also_shows: [
      "lender_subject",
    ]),
    data_table.column("borrower", "Borrowed by", filter: true, cell_class: "wrap", also_shows: [
      "borrower_subject",
    ]),
  ]
  live table = data_table.table(
    @lines,
    line => "{line.date} {line.period} {line.class_name}",
    @columns,
    default_sort: "-date,-period",
  )

  <DataTable table={@table} label="Accepted loans" empty={Shelf.school.when_empty}>
    view cell(line, field) {
      match field {
        "date" => "{date_text(line.date)}"
        "lender" => "{line.lender} ({line.lender_subject})"
        "borrower" => "{line.borrower} ({line.borrower_subject})"
        else => "{@table.cell_text(line, field)}"
      }
    }
  </DataTable>
}
