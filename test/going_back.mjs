#!/usr/bin/env node
// Going Back to a page that the browser had put to sleep in its back/forward cache. The tabs that
// Stet's tests use have no such cache, and load the page anew.
//
// To run this alone: stet build && SITE=site/tmp/site test/going_back.mjs
import assert from "node:assert/strict"
import { Player, withChromium } from "./support/chromium.mjs"

// How a crumb looks after a reload.
function opened(title, pieces, worth) {
  return { title, pieces, worth, canUndo: false, mainButton: "Stand up!" }
}

async function goToCachedPage(player, steps) {
  assert(await player.go(steps), "the page wasn't in the cache")
}

async function choose(player, jar) {
  await player.press("All crumbs")
  await player.press(jar)
}

async function backBringsTheLatestCuts(player) {
  await player.visit("/?crumb=12")
  await player.drag(-4381, 215, 4303, -509)
  await player.visit("/?crumb=4821")
  await choose(player, "The Harvest Loaf")
  await player.drag(-1462, -3188, -2105, 25)
  await player.drag(1500, -3000, 1000, -400)
  await player.press("Hint")
  await player.go(-1)
  await goToCachedPage(player, -1)
  assert.deepEqual(await player.sees(), opened("The Harvest Loaf", 4, 1))

  await player.drag(400, 0, -300, 3000)
  await player.reload()
  assert.deepEqual(await player.sees(), opened("The Harvest Loaf", 5, 1))

  await player.press("Stand up!")
  assert.equal((await player.sees()).mainButton, "Back to cutting")
  await player.visit("/?crumb=4821")
  await goToCachedPage(player, -1)
  assert.deepEqual(await player.sees(), opened("The Harvest Loaf", 5, 1))
}

async function backReturnsToTheBareAddress(player) {
  await player.visit("/")
  await player.drag(1700, -2000, 900, 2000)
  await player.press("Stand up!")
  await player.visit("/?crumb=4821")
  await goToCachedPage(player, -1)
  assert.deepEqual(await player.sees(), opened("First Bite", 1, 3))
  await player.reload()
  assert.deepEqual(await player.sees(), opened("Heavy Fruit", 1, 3))
}

// The same seed always gives the same numbers, each below the limit that's asked for.
function dice(seed) {
  return limit => (seed = seed * 48_271 % 2_147_483_647) % limit
}

const kitchen = "The Kitchen"
const addresses = { "Heavy Fruit": "/?crumb=2", "Cold Toast": "/?crumb=4", [kitchen]: "/?kitchen" }

// Plays and moves about at random. The model is the tab's history, and how each crumb was last left.
async function wander(player, roll) {
  const left = { "Heavy Fruit": opened("Heavy Fruit", 1, 3), "Cold Toast": opened("Cold Toast", 1, 3) }
  let history = ["Cold Toast"], at = 0, cachedPages = 0
  await player.visit(addresses["Cold Toast"])
  for (let turn = 0; turn < 30; turn++) {
    const here = history[at]
    if (here != kitchen && (await player.sees()).mainButton == "Stand up!") {
      if (roll(2) == 0) await player.drag(roll(4000) - 2000, -3400, roll(4000) - 2000, 3400)
      if (roll(5) == 0) await player.press(["Hint", "Clear"][roll(2)])
      const { pieces, worth } = await player.sees()
      left[here] = opened(here, pieces, pieces > 1 ? worth : 3)

      // Only a crumb in two pieces could win.
      if (roll(4) == 0 && pieces != 2) await player.press("Stand up!")
    }

    const to = Math.max(0, history.length - 4) + roll(4)
    if (to == at || to >= history.length) {
      const next = Object.keys(addresses).filter(title => title != here)[roll(2)]
      if (roll(2) == 0) await player.visit(addresses[next])
      else await choose(player, next == kitchen ? "Bake your own" : next)
      history = [...history.slice(0, ++at), next]
      continue
    }

    const isCached = await player.go(to - at), seen = await player.sees()
    cachedPages += isCached
    at = to
    assert.equal(seen.title, history[at])
    if (history[at] == kitchen) continue

    // A visit to the kitchen leaves the steps, the villagers and an uncut crumb's help alone.
    if (here == kitchen && !isCached) assert.equal(seen.pieces, left[seen.title].pieces)
    else assert.deepEqual(seen, left[seen.title])
  }

  assert(cachedPages > 0, "no page came from the cache")
}

await withChromium(async browser => {
  async function run(title, hand, test) {
    console.log(`${title}, by ${hand}`)
    const player = await Player.create(browser, hand)
    await test(player)
    await player.leave()
  }

  for (const hand of ["mouse", "finger"]) {
    await run("Back brings the latest cuts", hand, backBringsTheLatestCuts)
    await run("Back returns to the bare address", hand, backReturnsToTheBareAddress)
  }

  for (const seed of [1, 2, 3, 4]) {
    await run(`wandering from seed ${seed}`, "mouse", player => wander(player, dice(seed)))
  }
})
