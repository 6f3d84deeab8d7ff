// Where the principal sets up the school.
import ../../../share/wording { periods }
import ../../../src/classes
import ../../../src/term
import ../layout { Shell }
import ./term_forms { BellsForm, ExamForm }

view SetupScreen() at "/setup" in Shell {
  live all_classes = await Server.classes.summaries()
  live current = await Server.term.current()

  <title>"Set up"</title>
  <main class="flow">
    <header><h1>"Set up the school"</h1></header>
    <section>
      <header>
        <h2>"Classes"</h2>
        <NewClassForm/>
      </header>
      if @all_classes.is_empty() {
        <p class="empty">
          "Add each class, such as 9A. Then open it to enter its subjects and periods."
        </p>
      }
      <ul class="class-tiles">
        for summary in @all_classes key summary.class.id { <ClassTile summary={summary}/> }
      </ul>
    </section>
    <div class="columns">
      <ExamForm exam={@current.exam}/>
      <BellsForm bells={@current.bells}/>
    </div>
  </main>
}

view ClassTile(summary: classes.Summary) {
  <li>
    <a class="card" href="/setup/{summary.class.id}">
      <strong>{summary.class.name}</strong>
      <small class="muted">
        if summary.subjects == 0 {
          "Open to add its subjects"
        } else {
          "{summary.subjects.with_noun("subject", "subjects")}, {periods(summary.weekly_periods)} a week"
        }
      </small>
    </a>
  </li>
}

view NewClassForm() {
  <form
    class="row"
    on.submit={
      _ = await Server.classes.add(form)
      form.reset()
    }
  >
    <div><input name="name" aria-label="New class" placeholder="Such as 9A" required/></div>
    <button>"Add class"</button>
  </form>
}
