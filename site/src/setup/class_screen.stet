// Where the principal enters one class's subjects and its weekly periods.
import editing { Draft }
import icons { Icon }
import router
import widgets/dialog
import ../../../share/names { ClassName }
import ../../../src/classes
import ../../../src/subjects { SubjectLabel }
import ../../../src/term
import ../../../src/weekly
import ../layout { Field, Shell }
import ../subject_color { hue }
import ./subject_dialog { NewSubjectDialog, SubjectDialog }
import ./week_editor { WeekEditor }

view ClassScreen(class_id: Text) at "/setup/{class_id}" in Shell {
  live class = await Server.subjects.of_class(class_id)
  live grid = await Server.weekly.plan(class_id)
  live current = await Server.term.current()
  var picked_id = ""
  live picked: SubjectLabel? =
    @class.subjects.get(@class.subjects.find_where(it => it.id == @picked_id) else 0)
  var is_adding = false
  var is_renaming = false

  <title>"Set up {@class.name}"</title>
  <main class="flow">
    <header>
      <hgroup>
        <h1>"Class {@class.name}"</h1>
        <p><a href="/setup">"All classes"</a></p>
      </hgroup>
      <button class="ghost" on.click={@is_renaming = true}>"Rename"</button>
      if @class.subjects.is_empty() {
        <button
          class="ghost danger"
          on.click={
            await Server.classes.remove(class_id)
            router.replace("/setup")
          }
        >
          "Remove class"
        </button>
      }
      <button class="primary" on.click={@is_adding = true}>"Add a subject"</button>
    </header>
    if @picked is some(picked) {
      <ul class="subjects">
        for subject in @class.subjects {
          <SubjectChip
            subject={subject}
            per_week={@grid.cells.count(cell => cell.subject_id == subject.id)}
            is_picked={subject.id == picked.id}
            on.pick={@picked_id = subject.id}
          />
        }
      </ul>
      <p class="muted">
        "Press a period to give it to " <strong>{picked.name}</strong> ", and again to clear it."
      </p>
      <WeekEditor grid={@grid} bells={@current.bells} subjects={@class.subjects} picked={picked}/>
    } else {
      <p class="empty">"Add this class's subjects, and then place them in its week."</p>
    }
    if @is_adding {
      <NewSubjectDialog
        class_id={class_id}
        on.add={(@picked_id, @is_adding) = (value, false)}
        on.close={@is_adding = false}
      />
    }
    if @is_renaming {
      <RenameDialog class_id={class_id} name={@class.name} on.close={@is_renaming = false}/>
    }
  </main>
}

view SubjectChip(subject: SubjectLabel, per_week: Int, is_picked: Bool, on.pick) {
  var is_editing = false

  <li class="tinted" style.--hue="{hue(subject.color)}">
    <button
      class="plain pick"
      aria-label="Place {subject.name}"
      aria-pressed={is_picked}
      on.click={on.pick()}
    >
      <strong>{subject.name}</strong>
      <small>"{subject.teacher} · {per_week} a week"</small>
    </button>
    <button
      class="ghost icon small"
      aria-label="Change {subject.name}"
      on.click={@is_editing = true}
    >
      <Icon name={icons.pencil}/>
    </button>
  </li>
  if @is_editing {
    <SubjectDialog subject={subject} on.close={@is_editing = false}/>
  }
}

view RenameDialog(class_id: Text, name: ClassName, on.close) {
  var draft = Draft.of(name)

  <dialog.Dialog aria-label="Rename {name}" on.close={on.close()}>
    <form
      edits={edit @draft}
      key={class_id}
      on.submit={
        await Server.classes.rename(class_id, form)
        await on.close()
      }
    >
      <Field label="Class name" value={edit @draft} required autofocus/>
      <footer>
        <button type="button" on.click={on.close()}>"Cancel"</button>
        <button class="primary">"Save"</button>
      </footer>
    </form>
  </dialog.Dialog>
}
