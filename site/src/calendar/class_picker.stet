// Chooses some classes. With none chosen, it means the whole school.
import text_search
import widgets/combobox { Option }
import ../../../src/classes

pub view ClassPicker(edit chosen: List<Option>) {
  var search = ""
  live all_classes = Server.classes.list()
  live options = @all_classes.map(listed => {
    listed
      .filter(class => text_search.contains(class.name, @search))
      .map(class => Option { value: class.id, label: class.name })
  })

  <label for="only-classes">"Only these classes"</label>
  <combobox.MultiSelect
    id="only-classes"
    placeholder={if @chosen.is_empty() { "The whole school" }}
    chosen={@chosen}
    options={@options}
    on.search={@search = value}
    on.change={@chosen = value}
  />
}
