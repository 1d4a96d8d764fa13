import test_tabs { open_tab, wait }
import ./page/looking { is_vivid, scan }

with test_tabs

test "the page opens on a word that's full of color" {
  tab = open_tab("/")
  wait(1s)
  expect scan(tab).count(is_vivid) > 10
}
