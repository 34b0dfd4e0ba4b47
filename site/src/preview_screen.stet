// Where a writer reads the draft, or any edition, as one audience would.
import ../../share/company { Category }
import ../../share/handbook { Audience, Topic }
import ../../src/publishing
import ./layout { Field, Shell }
import ./passage_parts { Letter, Prose }

// Edition 0 is the draft.
view PreviewScreen(
  edit edition: Int = 0,
  edit location: Text = "",
  edit contract: Text = "",
  edit years: Int = 0,
) at "/preview" in Shell {
  live book = await Server.publishing.edition_or_draft(@edition)
  live editions = await Server.publishing.history()
  live audience = Audience {
    location: chosen_or_first(@book.company.locations, @location),
    contract: chosen_or_first(@book.company.contracts, @contract),
    years: max(0, @years),
  }

  <title>"Preview"</title>
  <header>
    <hgroup>
      <h1>"Preview"</h1>
      <p>"Read the handbook as someone else would."</p>
    </hgroup>
  </header>
  if @book.lacks_basics() {
    <p class="empty">
      "There's nothing to read until the draft has a topic, a location and a contract type."
    </p>
  } else {
    <div class="book">
      <div class="pages">
        for topic in @book.topics { <TopicPreview topic={topic} audience={@audience}/> }
      </div>
      <aside class="audience-fields">
        <label>
          "Version"
          <select value={edit @edition}>
            <option value="0">"Draft"</option>
            for past in @editions {
              <option value="{past.number}">"Edition {past.number}"</option>
            }
          </select>
        </label>
        <Picker
          label="Location"
          id={@audience.location}
          categories={@book.company.locations}
          on.pick={@location = value}
        />
        <Picker
          label="Contract"
          id={@audience.contract}
          categories={@book.company.contracts}
          on.pick={@contract = value}
        />
        <Field label="Years of service" type="number" min="0" value={edit @years}/>
      </aside>
    </div>
  }
}

fn chosen_or_first(categories: [Category], id: Str) -> Text {
  if categories.any(it => it.id == id) { id } else { categories.first()?.id else "" }
}

view Picker(label: Str, id: Text, categories: [Category], on.pick: Text) {
  <label>
    {label}
    <select value={id} on.change={on.pick(value)}>
      for category in categories { <option value={category.id}>{category.name}</option> }
    </select>
  </label>
}

view TopicPreview(topic: Topic, audience: Audience) {
  live places = topic.places_for(audience.location, audience.contract, audience.years)

  <article>
    <header>
      <h2 dir="auto">{topic.title}</h2>
      if @places.is_empty() { <span class="badge danger">"Gap"</span> }
      if @places.size > 1 { <span class="badge warning">"Contradiction"</span> }
    </header>
    if @places.is_empty() { <p class="muted">"This person would get no passage."</p> }
    for place in @places {
      <div class="lettered"><Letter place={place}/> <Prose text={topic.passages[place].text}/></div>
    }
  </article>
}
