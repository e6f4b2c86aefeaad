// A form's field for the account that a record is linked to.
import text_search
import widgets/combobox
import ../../src/people { Person }

const most_offered = 20

pub view AccountPicker(everyone: [Person], label: Str, is_required: Bool = false) {
  var search = ""

  // Two people can have one name, so each is offered with their address.
  live matches = everyone
    .filter(person => not person.is_disabled)
    .map(person => combobox.Option { value: person.id, label: "{person.name} ({person.email})" })
    .filter(option => text_search.contains(option.label, @search))

  <div class="field account-picker">
    <label>
      {label}
      <combobox.SearchableSelect
        name="account_id"
        options={@matches[..min(@matches.size, most_offered)]}
        no_options="No account matches."
        required={is_required}
        on.search={@search = value}
      />
    </label>
    <small class="muted">
      "Make sure that it's theirs. They'll be mailed a link, and can read and confirm the record. You can't unlink it."
    </small>
  </div>
}
