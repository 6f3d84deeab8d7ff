// Chooses some classes. With none chosen, it means the whole school.
import calls
import text_search
import widgets/combobox { Option }
import ../../../share/scope { Scope }
import ../../../src/classes

// All that the field shows. Its parts are private, so a form can't overlook what's only typed.
pub type ClassChoice { picked: List<Option> = [], typed: Text = "" }

pub fn ClassChoice.new() -> ClassChoice { ClassChoice {} }

pub fn ClassChoice.class_ids(self) -> Scope {
  if not @typed.is_blank() {
    fail calls.invalid("Pick the class from the list, or clear the text in “Only these classes”.")
  }

  @picked.map(class => class.value)
}

pub view ClassPicker(edit choice: ClassChoice) {
  live all_classes = Server.classes.list()
  live options = @all_classes.map(listed => {
    listed
      .filter(class => text_search.contains(class.name, @choice.typed))
      .map(class => Option { value: class.id, label: class.name })
  })

  <label for="only-classes">"Only these classes"</label>
  <combobox.MultiSelect
    id="only-classes"
    placeholder={if @choice.picked.is_empty() { "The whole school" }}
    chosen={@choice.picked}
    options={@options}
    on.search={@choice.typed = value}
    on.change={@choice.picked = value}
  />
}
