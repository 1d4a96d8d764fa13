#!/usr/bin/env node
// Run it from the project's top: stet build && SITE=site/tmp/site slow/ten_reloads.mjs
import { test } from "node:test"
import { reloadOnSight } from "../site/test/lib/album.mjs"
import { inNewBrowser } from "../site/test/lib/chromium.mjs"

for (let time = 1; time <= 10; time++) {
  test(`a picture outlasts a reload as soon as it's in the album, time ${time}`, () => inNewBrowser(reloadOnSight))
}
