// The parts of a passage, as several screens draw them.
import icons { Icon }
import ../../share/prose
import ../../share/wording

// Each paragraph and bullet runs in the direction of its own first letter.
pub view Prose(text: Str) {
  <div class="prose">
    for i, block in prose.blocks(text) key i {
      match block {
        :paragraph(words) => <p dir="auto">{words}</p>
        :bullets(items) => <ul>
          for j, item in items key j { <li dir="auto">{item}</li> }
        </ul>
      }
    }
  </div>
}

// Gives "A", "A and B" or "A, B and C", with each title in its own direction.
pub view TitleList(titles: [Text]) {
  for i, title in titles key i {
    if i > 0 {
      if i == titles.size - 1 { " and " } else { ", " }
    }
    <bdi>{title}</bdi>
  }
}

// A passage's letter, in the color that it has on the coverage map.
pub view Letter(place: Int) {
  <span class="letter tint-{place % 5}">{wording.letter(place)}</span>
}

// `parts` has the words for a location, a contract and a length of service.
pub view AudienceLine(parts: [Text]) {
  [location, contract, service] = parts else return

  <ul class="audience">
    <li><Icon name={icons.map_pin}/>{location}</li>
    <li><Icon name={icons.briefcase}/>{contract}</li>
    <li><Icon name={icons.hourglass}/>{service}</li>
  </ul>
}
