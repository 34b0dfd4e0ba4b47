// The main menu on a phone.
import test_tabs { css }
import server/scenarios
import ./main { play }
import ./sample { owner_of_sample }

with scenarios

test "an owner's menu has room for each label at 360 pixels, and hides nothing" with test_tabs {
  play(() => {
    tab = owner_of_sample().open_tab("/draft")
    tab.resize(360, 740)

    // The longest label, Anniversary, is about 60 pixels wide.
    links = tab.bounding_boxes(css("nav a"))
    expect links.size == 8 and links.all(it => it.width >= 80.0)
    expect links.all(it => it.x >= 0.0 and it.x + it.width <= 360.0 and it.y + it.height <= 740.0)

    // A page scrolls by whole pixels, and its height may have a fraction.
    tab.scroll_by(css("h1"), 0.0, 10_000.0)
    page = tab.bounding_box(css("main"))
    expect (page.y + page.height).floor() <= tab.bounding_box(css("nav")).y
  })
}
