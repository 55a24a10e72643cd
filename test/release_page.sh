#!/bin/sh
# Releases a web page that edits a tile.

. test/callers/common.sh

new_project page web
cat > site/src/app.stet <<'END'
import art/interlock { Tile, Zigzag }

var tile = Tile(:square_slide)

view Page() {
  <main>
    <h1>"{@tile.outline().size} points"</h1>
    <button on.click={@tile.zigzag(0, Zigzag.lightning())}>"Lightning"</button>
  </main>
}
END
cat > site/src/app.tests <<'END'
import test_tabs { open_tab }

test "the button draws a zigzag" with test_tabs {
  tab = open_tab("/")
  tab.click("Lightning")
  expect tab.is_visible("8 points")
}
END
stet release
test -s site/dist/index.html
