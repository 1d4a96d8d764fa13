#!/usr/bin/env node
// From a press of Freeze until the browser has kept the picture.
import { test } from "node:test"
import { reloadOnSight } from "./lib/album.mjs"
import { inNewBrowser } from "./lib/chromium.mjs"

test("a picture outlasts a reload at the very moment that it's in the album", () => inNewBrowser(reloadOnSight))
