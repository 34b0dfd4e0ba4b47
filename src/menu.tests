// The main menu.
import test_tabs { css }
import server/scenarios
import ./helpers {
  Cast, acknowledge_now, change_employment, employment_at, owner_of_sample, two_readers,
}
import ./main { play }
import ./people

with scenarios

test "an owner's menu has room for each label at 360 pixels, and hides nothing" with test_tabs {
  play(() => {
    tab = owner_of_sample().open_tab("/draft")
    tab.resize(360, 740)

    // The longest label, Anniversary, is about 60 pixels wide.
    links = tab.bounding_boxes(css("nav a"))
    expect links.size == 8 and links.all(it => it.width >= 80.0)
    expect links.all(it => it.x >= 0.0 and it.x + it.width <= 360.0 and it.y + it.height <= 740.0)

    // A page scrolls by whole pixels, and its height may have a fraction.
    tab.scroll_by(css("h1"), 0.0, 10_000.0)
    page = tab.bounding_box(css("main"))
    expect (page.y + page.height).floor() <= tab.bounding_box(css("nav")).y
  })
}

test "the menu marks Records for someone's own records, and People for anyone else's"
    with test_tabs {
  play(() => {
    Cast { owner, ann, ann_id, .. } = two_readers()
    owner_id = owner.send(Server.people.list()).first_where(it => it.is_me)?.id else never
    change_employment(owner, owner_id, employment_at("London", "Full-time", "2020-01-01"))
    acknowledge_now(ann)
    acknowledge_now(owner)
    for (reader, id, label) in [
      (owner, ann_id, "People"),
      (owner, owner_id, "Records"),
      (ann, ann_id, "Records"),
    ] {
      // This goes from their list to a record and back, by the page's own links.
      tab = reader.open_tab("/people/{id}/records")
      for link in [css(".records a"), "All records", css(".records a")] {
        expect tab.texts(css("nav a[aria-current=page]")) == [label]
        tab.click(link)
      }

      tab.close()
    }
  })
}
