// A teacher's first screen.
import ../../../src/account
import ../../../src/progress
import ../../../src/term
import ../exam_line { ExamLine }
import ../layout { Shell }
import ./subject_card { SubjectCard }

view HomeScreen() at "/" in Shell {
  live me = await Server.account.me()
  live current = await Server.term.current()
  live taught = await Server.progress.mine()

  <main class="flow">
    <header>
      <hgroup><h1>"Namaste, {@me.name}"</h1><ExamLine current={@current}/></hgroup>
    </header>
    if @taught.is_empty() {
      <p class="empty">"Your subjects will be here once the principal has given you some."</p>
    } else {
      <section>
        <h2>"Your subjects"</h2>
        <div class="subject-cards">
          for progress in @taught key progress.subject.id {
            <SubjectCard progress={progress} current={@current}/>
          }
        </div>
      </section>
    }
  </main>
}
