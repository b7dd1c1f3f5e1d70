import test_tabs { css }
import server/scenarios { wait }
import ./main { play }
import ./sample { as_character, load_sample }

with scenarios

test "All lots lists the newest first, and can be searched and sorted" with test_tabs {
  play(() => {
    load_sample()
    tab = as_character(:lena).open_tab("/lots")
    expect tab.texts(css(".row-link"))[..3] == ["SLD-7702", "YOG-1186", "OYS-0312"]
    tab.type("Search", "quayside")
    wait(2s)
    expect tab.texts(css(".row-link")) == ["OYS-0312", "SAL-2033"]
    expect tab.is_visible("1 h 45 min") and tab.is_visible("3 h 25 min")

    tab.visit("/lots?filter=standing:released,standing:rejected,standing:back_on_hold&sort=left")
    expect tab.texts(css(".time-left")) == ["1 h 25 min over", "23 min left", "2 h 50 min left"]
    expect tab.texts(css(".standing")) == ["Rejected", "Back on hold", "Released"]
  })
}

test "a driver's pages and total count only the lots that they carried" {
  play(() => {
    load_sample()
    found =
      as_character(:tom).send(Server.all_lots.page(Query { sort: "code", page: 2, page_size: 2 }))
    expect found.total == 3 and found.rows.map(line => line.code) == ["YOG-1179"]
  })
}
