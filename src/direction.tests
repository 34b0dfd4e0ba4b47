// Text that runs from right to left. test/reading_order.py checks where each word is drawn.
import test_tabs { css }
import server/scenarios
import ./helpers { Cast, mark_all_read, publish_draft, two_readers, write }
import ./main { play }
import ./topics

with scenarios

const title = "נסיעות HR"
const hebrew = "יש לקבל אישור מ-HR לפני הזמנת טיסה."
const arabic = "25 يوماً من الإجازة"
const english = "The word שלום means hello."
const latin_first = "HR צריכים לאשר כל טיסה."

test "each title, paragraph and bullet runs in the direction of its first letter" with test_tabs {
  play(() => {
    Cast { owner, ann, ann_id, .. } = two_readers().up_to_date()
    id = owner.send(Server.topics.add(title))
    write(owner, id, [hebrew, "- {arabic}", english, latin_first].join("\n"))
    publish_draft(owner)
    mark_all_read(ann)
    for (reader, address) in [
      (ann, "/"),
      (ann, "/records/{ann_id}/2"),
      (owner, "/preview"),
      (owner, "/draft/{id}"),
    ] {
      tab = reader.open_tab(address)
      expect tab.texts(css(":is(h1, h2, p, li):dir(rtl)")) == [title, hebrew, arabic]
      expect tab.texts(css(".prose p:dir(ltr)")).reversed()[..2] == [latin_first, english]
      tab.close()
    }
  })
}
