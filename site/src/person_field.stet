// A field in which an organizer names a coach or an official.
import editing { Draft }
import text_search
import widgets/combobox { Option, SelectField }
import ../../src/people { Person }

// `saved_id` is whoever has the duty now.
pub view PersonField(
  label: Str,
  everyone: [Person],
  saved_id: Text?,
  edit person_id: Draft<Text?>,
) {
  var search = ""
  live options = everyone
    .filter(person => person.role != :waiting and not person.is_disabled)
    .map(option_for)
    .filter(option => text_search.contains(option.label, @search))
  live saved = saved_id.map(id => {
    everyone.first_where(person => person.id == id).map(option_for)
      else Option { value: id, label: "A former member" }
  })

  <div>
    <label>
      {label}
      <SelectField
        value={edit @person_id}
        options={@options}
        saved={@saved}
        placeholder="Nobody yet"
        on.search={@search = value}
      />
    </label>
  </div>
}

// The address tells apart two people who have the same name.
fn option_for(person: Person) -> Option {
  Option { value: person.id, label: "{person.name} ({person.email})" }
}
