// The form that adds a subject to a class, or changes one.
import calls
import editing { Draft }
import text_search
import widgets/combobox { Option }
import widgets/dialog
import ../../../src/people
import ../../../src/subjects { Details, SubjectLabel }
import ../cancelling { confirm_proposal }
import ../layout { Field }

pub view NewSubjectDialog(class_id: Text, on.add: Text, on.close) {
  var draft = Draft<Details>.blank()

  <dialog.Dialog aria-label="Add a subject" on.close={on.close()}>
    <h2>"Add a subject"</h2>
    <form
      edits={edit @draft}
      key={class_id}
      on.submit={
        id = await Server.subjects.add(class_id, form)
        form.reset()
        await on.add(id)
      }
    >
      <SubjectFields details={edit @draft}/>
      <footer>
        <button type="button" on.click={on.close()}>"Cancel"</button>
        <button class="primary">"Add"</button>
      </footer>
    </form>
  </dialog.Dialog>
}

pub view SubjectDialog(subject: SubjectLabel, on.close) {
  live decision = calls.deciding_on(subject)
  var draft = Draft.of(Details { name: subject.name, teacher_id: subject.teacher_id })

  <dialog.Dialog aria-label="Change {subject.name}" on.close={on.close()}>
    <h2>"{subject.name} in {subject.class_name}"</h2>
    <form
      edits={edit @draft}
      key={subject.id}
      on.submit={
        if @draft.teacher_id.value() is some(id)
            and not await confirm_proposal(:hand_over(subject.id, id)) {
          return
        }
        await Server.subjects.update(subject.id, form)
        await on.close()
      }
    >
      <SubjectFields
        details={edit @draft}
        teacher={Option { value: subject.teacher_id, label: subject.teacher }}
      />
      <footer>
        <button
          type="button"
          class="ghost danger"
          on.click={
            if await confirm_removal(subject.name)
                and await confirm_proposal(:remove_subject(subject.id)) {
              await Server.subjects.remove(@decision.seen)
            }
          }
        >
          "Remove subject"
        </button>
        <button type="button" on.click={on.close()}>"Cancel"</button>
        <button class="primary">"Save"</button>
      </footer>
    </form>
  </dialog.Dialog>
}

fn confirm_removal(name: Text) -> Bool {
  detail = "Its periods and its count go too, and its loans are cancelled."
  await dialog.confirm("Remove {name}?", detail: detail, accept: "Remove", is_destructive: true)
}

view SubjectFields(edit details: Draft<Details>, teacher: Option? = none) {
  var search = ""
  live everyone = Server.people.list()
  live teachers = @everyone.map(listed => {
    listed
      .filter(person => not person.is_disabled and text_search.contains(person.name, @search))
      .map(person => Option { value: person.id, label: person.name })
  })

  <Field label="Subject" value={edit @details.name} required autocomplete="off" autofocus/>
  <label>
    "Teacher"
    <combobox.SelectField
      aria-label="Teacher"
      value={edit @details.teacher_id}
      options={@teachers}
      saved={teacher}
      mode={:auto_highlight}
      no_options="Nobody has that name. Invite them under People."
      on.search={@search = value}
      required
    />
  </label>
}
