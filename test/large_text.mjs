#!/usr/bin/env node
// With large text, the page still fits a phone.
import { with_tab } from "./support/browser.mjs";

const stocked = [0, 1, 2, 1, 2, 1].map(cast => ({ cast }));

await with_tab(async tab => {
  for (const kind of ["ordinary", "commission"]) {
    for (const moves of [[], stocked]) {
      await tab.load({ book: 1377, kind, moves });
      for (const [font_size, width] of [[20, 360], [20, 390], [24, 360], [24, 390]]) {
        await tab.set_screen(font_size, width);
        const excess = await tab.run(() => document.documentElement.scrollWidth) - width;
        if (excess === 0) continue;
        console.error(`${kind}, turn ${moves.length + 1}, font ${font_size}, screen ${width}: ${excess} pixels too wide`);
        process.exitCode = 1;
      }
    }
  }
});
