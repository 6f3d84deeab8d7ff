// Where the principal sets up the school.
import ../../../src/classes
import ../../../src/term
import ../layout { Shell }
import ./term_forms { BellsForm, ExamForm }

view SetupScreen() at "/setup" in Shell {
  live all_classes = await Server.classes.list()
  live current = await Server.term.current()

  <title>"Set up"</title>
  <main class="flow">
    <header><h1>"Set up the school"</h1></header>
    <section>
      <header>
        <h2>"Classes"</h2>
        <NewClassForm/>
      </header>
      if @all_classes.is_empty() {
        <p class="empty">
          "Add each class, such as 9A. Then open it to enter its subjects and periods."
        </p>
      }
      <ul class="class-tiles">
        for class in @all_classes {
          <li><a class="card" href="/setup/{class.id}"><strong>{class.name}</strong></a></li>
        }
      </ul>
    </section>
    <div class="columns">
      <ExamForm exam={@current.exam}/>
      <BellsForm bells={@current.bells}/>
    </div>
  </main>
}

view NewClassForm() {
  <form
    class="row"
    on.submit={
      _ = await Server.classes.add(form)
      form.reset()
    }
  >
    <div><input name="name" aria-label="New class" placeholder="Such as 9A" required/></div>
    <button>"Add class"</button>
  </form>
}
