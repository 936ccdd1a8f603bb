#!/usr/bin/env node
// Going Back to a page that the browser had put to sleep in its back/forward cache. The tabs that
// Stet's tests use have no such cache, and load the page anew.
//
// To run this alone: stet build && SITE=site/tmp/site test/going_back.mjs
import assert from "node:assert/strict"
import { Player, withChromium } from "./support/chromium.mjs"

// How a crumb looks after a reload.
function opened(title, pieces, worth) {
  return { title, pieces, worth, canUndo: false, mainButton: "Stand up!" }
}

async function goToCachedPage(player, steps) {
  assert(await player.go(steps), "the page wasn't in the cache")
}

async function choose(player, jar) {
  await player.press("All crumbs")
  await player.press(jar)
}

async function backBringsTheLatestCuts(player) {
  await player.visit("/?crumb=12")
  await player.drag(-4381, 215, 4303, -509)
  await player.visit("/?crumb=4821")
  await choose(player, "The Harvest Loaf")
  await player.drag(-1462, -3188, -2105, 25)
  await player.drag(1500, -3000, 1000, -400)
  await player.press("Hint")
  await player.go(-1)
  await goToCachedPage(player, -1)
  assert.deepEqual(await player.sees(), opened("The Harvest Loaf", 4, 1))

  await player.drag(400, 0, -300, 3000)
  await player.reload()
  assert.deepEqual(await player.sees(), opened("The Harvest Loaf", 5, 1))

  await player.press("Stand up!")
  assert.equal((await player.sees()).mainButton, "Back to cutting")
  await player.visit("/?crumb=4821")
  await goToCachedPage(player, -1)
  assert.deepEqual(await player.sees(), opened("The Harvest Loaf", 5, 1))
}

await withChromium(async browser => {
  for (const hand of ["mouse", "finger"]) {
    for (const test of [backBringsTheLatestCuts]) {
      console.log(`${test.name}, by ${hand}`)
      const player = await Player.create(browser, hand)
      await test(player)
      await player.leave()
    }
  }
})
