// The records of what someone has acknowledged.
import icons { Icon }
import locale
import ../../share/wording
import ../../src/records { RecordList }
import ./layout { Shell }
import ./passage_parts { Prose }

view MyRecords() at "/records" in Shell {
  live found = await Server.records.mine()

  <title>"My records"</title>
  <header>
    <hgroup>
      <h1>"My records"</h1>
      <p>"Each has your handbook as it was when you acknowledged it."</p>
    </hgroup>
  </header>
  <Records list={@found}/>
}

view PersonRecords(person_id: Text) at "/people/{person_id}/records" in Shell {
  live found = await Server.records.list(person_id)

  <title>"Records of {@found.name}"</title>
  <header>
    <hgroup>
      <a class="back" href="/people"><Icon name={icons.arrow_left}/>"People"</a>
      <h1>"Records of {@found.name}"</h1>
      <p>"Each has their handbook as it was when they acknowledged it."</p>
    </hgroup>
  </header>
  <Records list={@found}/>
}

view Records(list: RecordList) {
  if list.records.is_empty() { <p class="empty">"Nothing has been acknowledged yet."</p> }
  <ul class="list records">
    for record in list.records {
      profile = record.profile
      <li>
        <div>
          <a href="/records/{list.person_id}/{record.number}">{in_utc(record.at)}</a>
          <small>
            "Edition {record.edition} · {profile.location} · {profile.contract} · {wording.tenure(profile.years)}"
          </small>
        </div>
      </li>
    }
  </ul>
}

view RecordScreen(person_id: Text, number: Int) at "/records/{person_id}/{number}" in Shell {
  live record = await Server.records.one(person_id, number)
  live summary = @record.summary

  <title>"Acknowledgement by {@record.name_then}"</title>
  <div class="stack record">
    <header>
      <hgroup>
        <a
          class="back"
          href={if @record.is_mine { "/records" } else { "/people/{person_id}/records" }}
        >
          <Icon name={icons.arrow_left}/>"All records"
        </a>
        <h1>"Acknowledgement by {@record.name_then}"</h1>
        if @record.name_now != @record.name_then { <p>"Their name is now {@record.name_now}."</p> }
      </hgroup>
      <button on.click={Window.print()}><Icon name={icons.printer}/>"Print"</button>
    </header>
    <dl class="record-facts">
      <dt>"Acknowledged"</dt> <dd>{in_utc(@summary.at)}</dd>
      <dt>"Edition"</dt> <dd>"{@summary.edition}"</dd>
      <dt>"Location"</dt> <dd>{@summary.profile.location}</dd>
      <dt>"Contract"</dt> <dd>{@summary.profile.contract}</dd>
      <dt>"Service"</dt> <dd>{wording.years(@summary.profile.years)}</dd>
    </dl>
    <div class="pages">
      for section in @record.sections {
        <article>
          <header><h2 dir="auto">{section.title}</h2></header> <Prose text={section.text}/>
        </article>
      }
    </div>
  </div>
}

fn in_utc(at: Moment) -> Text { locale.date_time(at, time_style: :long, zone: "UTC") }
