// Everyone's first screen.
import time { Date }
import ../../../share/school_time { exams_have_begun }
import ../../../share/wording { no_counts_in_exams }
import ../../../src/account
import ../../../src/loan_lists
import ../../../src/news
import ../../../src/progress
import ../../../src/term
import ../../../src/weeks
import ../exam_line { ExamLine }
import ../layout { Shell }
import ../loans/loan_card { LoanView }
import ../week_view { LessonTile, WeekGrid, WeekPicker }
import ./notice_list { NoticeList }
import ./principal_desk { PrincipalDesk }
import ./subject_card { SubjectCard }

view HomeScreen(edit week: Date? = none) at "/" in Shell {
  live me = await Server.account.me()
  live current = await Server.term.current()
  live to_answer = await Server.loan_lists.to_answer()
  live notices = await Server.news.mine()
  live taught = await Server.progress.mine()
  live awaited = await Server.loan_lists.awaited()
  live my_week = await Server.weeks.mine(@week)

  <main class="flow">
    <header>
      <hgroup><h1>"Namaste, {@me.name}"</h1><ExamLine current={@current}/></hgroup>
    </header>
    <NoticeList notices={@notices}/>
    if not @to_answer.is_empty() {
      <section>
        <h2>"Waiting for your answer"</h2>
        for loan in @to_answer { <LoanView loan={loan}/> }
      </section>
    }
    if @me.is_principal {
      <PrincipalDesk current={@current}/>
    } else if @taught.is_empty() {
      <p class="empty">"Your subjects will be here once the principal has given you some."</p>
    }
    if not @taught.is_empty() {
      <section>
        <hgroup>
          <h2>"Your subjects"</h2>
          <p>"The periods that each still needs, and has before the exam."</p>
        </hgroup>
        if exams_have_begun(@current.exam, @current.today) {
          <p class="alert">{no_counts_in_exams}</p>
        }
        <div class="subject-cards">
          for progress in @taught key progress.subject.id {
            waiting = @awaited.count(id => id == progress.subject.id)
            <SubjectCard progress={progress} waiting={waiting} current={@current}/>
          }
        </div>
      </section>
      <section>
        <header>
          <h2>"Your week"</h2>
          <WeekPicker week={@my_week} on.choose={@week = value}/>
        </header>
        <WeekGrid label="Your week" week={@my_week}>
          view tile(lesson) {
            <LessonTile lesson={lesson} viewpoint={:teacher(@me.id)}/>
          }
        </WeekGrid>
      </section>
    }
  </main>
}
