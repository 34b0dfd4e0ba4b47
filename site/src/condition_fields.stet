// The fields that say who a passage is for.
import editing { Draft }
import text_search
import widgets/combobox { MultiSelect, Option }
import ../../share/company
import ../../share/company { Category, Company }
import ../../share/handbook { Conditions, Scope }
import ../../share/prose
import ./layout { Field }

pub view ConditionFields(edit conditions: Draft<Conditions>, lists: Company) {
  <ScopeFields
    label="Location"
    all="Everywhere"
    scope={edit @conditions.locations}
    categories={lists.locations}
  />
  <ScopeFields
    label="Contract"
    all="Any contract"
    scope={edit @conditions.contracts}
    categories={lists.contracts}
  />
  <fieldset class="service-fields">
    <legend>"Years of service"</legend>
    <Field label="At least" inputmode="numeric" value={edit @conditions.min_years} required/>
    <Field
      label="And under"
      inputmode="numeric"
      placeholder="No limit"
      value={edit @conditions.under_years}
    />
  </fieldset>
}

view ScopeFields(label: Str, all: Str, edit scope: Draft<Scope>, categories: [Category]) {
  var search = ""
  live chosen = (@scope.ids.value() else []).map(id => Option {
    value: id,
    label: company.name_in(categories, id),
  })

  live options = categories
    .filter(it => text_search.contains(prose.without_invisibles(it.name), @search))
    .map(it => Option { value: it.id, label: it.name })

  <div class="stack scope-fields">
    <label>
      {label}
      <select value={edit @scope.mode}>
        <option value="any">{all}</option>
        <option value="only">"Only…"</option>
        <option value="except">"{all} except…"</option>
      </select>
    </label>
    if @scope.mode.value() is some(:only | :except) {
      <MultiSelect
        aria-label="Choose a {label.lower_ascii()}"
        placeholder="Choose…"
        chosen={@chosen}
        options={@options}
        on.search={@search = prose.without_invisibles(value)}
        on.change={@scope.ids.set(value.map(it => it.value))}
      />
    }
  </div>
}
