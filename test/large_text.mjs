#!/usr/bin/env node
// With font sizes up to 24, on screens 360 wide or more, nothing is cut off or overlaps, and the
// text stays large. At the usual size, that holds from 320.
import { with_tab } from "./support/browser.mjs";
import { faults } from "./support/faults.mjs";

// Each font size, with its widths. Several are just wide enough for a more crowded layout.
const screens = [
  [16, [320, 360, 390, 560, 896, 1280]],
  [18, [360, 414]],
  [20, [360, 390, 430, 1120]],
  [22, [360, 480]],
  [24, [360, 390, 430, 480, 528, 600, 768, 900, 1280, 1344, 1920]],
].flatMap(([font_size, widths]) => widths.map(width => [font_size, width]));

// "c3" pours the mold at index 3, "w1" carves wood for page 1, "p1" prints it, and "-" waits.
const verbs = { c: "cast", w: "carve", p: "print" };
const moves = text => text.split(" ").map(word => word === "-" ? "wait" : { [verbs[word[0]]]: Number(word.slice(1)) });

// The advisor's ordinary game, with a comma after each turn.
const her_turns = "c3, c3, c1, c1, c2, c3, c3 p1, c2 p3, c3 -, p5, c0 -, c1 p2, p7, p8, p9, p4, -, c1 w10 p10, p11, w13 p13, p12, p15, w6 p6, c0 p14".split(", ");
const before_turn = turn => her_turns.slice(0, turn - 1).flatMap(moves);
const [how_to_play, new_book] = [".tools :first-child", ".tools :last-child"];

// Each has the moves of book 1377, and what's then clicked.
const scenes = {
  "turn 1": [[]],
  "stocked up": [moves("c0 c1 c2 c1 c2 c1")],
  "an empty shop": [moves("- - - - - - - - -")],
  "type tied up": [before_turn(13)],
  "turn 21": [before_turn(21)],
  "the last mold": [[...before_turn(24), { cast: 0 }]],
  "an empty purse and a notice": [moves("c3 c3 c3 c3 c3 c3 w1 p1 w2 p2 w3 p3 w4 p4 p16")],
  "a bound book": [her_turns.flatMap(moves), "#purchase-1"],
  "a bare shelf": [Array(24).fill("wait")],
  "the rules": [[], how_to_play],
  "a new book": [moves("c0"), new_book],
};

await with_tab(async tab => {
  await tab.click(".counsel input");
  for (const kind of ["ordinary", "commission"]) {
    for (const [scene, [moves, target]] of Object.entries(scenes)) {
      await tab.load({ book: 1377, kind, moves });
      if (target) await tab.click(target);
      for (const [font_size, width] of screens) {
        await tab.set_screen(font_size, width);
        for (const fault of await tab.run(faults, font_size)) {
          console.error(`${kind}, ${scene}, font ${font_size}, screen ${width}: ${fault}`);
          process.exitCode = 1;
        }
      }

      if ([how_to_play, new_book].includes(target)) await tab.click("dialog footer button");
    }
  }
});
