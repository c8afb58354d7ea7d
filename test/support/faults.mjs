// Lists whatever is cut off, overlapping or too small on the page, or in its dialog if one is open.
// It runs in the page, so it can't use anything outside itself.
export function faults(font_size) {
  const found = [], root = document.querySelector("dialog") ?? document.querySelector("main");
  const name = node => node.textContent.trim() ? `"${node.textContent.trim().slice(0, 30)}"` : `a ${node.localName}`;
  const is_shown = element => element.checkVisibility() && !element.closest(".sr-only");

  // A line's box is taller than its letters, and close lines may share that margin.
  const ink = ({ left, right, top, bottom, height }) => ({ left, right, top: top + height / 5, bottom: bottom - height / 5 });
  const overlap = (a, b) => Math.min(a.right, b.right) - Math.max(a.left, b.left) > 0.5
    && Math.min(a.bottom, b.bottom) - Math.max(a.top, b.top) > 0.5;

  const things = [], walker = document.createTreeWalker(root, NodeFilter.SHOW_TEXT), range = new Range();
  while (walker.nextNode()) {
    const node = walker.currentNode, parent = node.parentElement;
    if (!node.data.trim() || !is_shown(parent) || parent.closest("svg, [role=img]")) continue;
    if (parseFloat(getComputedStyle(parent).fontSize) < 0.75 * font_size) found.push(`${name(node)} is too small`);
    range.selectNode(node);
    for (const box of range.getClientRects()) things.push({ node, box: ink(box) });
  }

  // A seal is stamped on its page, and a heading's button has no edge. A tag hangs over its mold's
  // picture, but has to leave the pieces clear.
  const solids = ":is(button, input, svg, [role=img], .mold .face):not(.seal, th button, .mold svg)";
  for (const node of root.querySelectorAll(solids)) {
    if (is_shown(node)) things.push({ node, box: node.getBoundingClientRect() });
  }

  const frames = "button, li, th, td, .gap, .price, .sand, .panel, .prompt, .alert, dialog, main";
  for (const [at, { node, box }] of things.entries()) {
    const frame = node.parentElement.closest(frames), edge = frame.getBoundingClientRect();
    const spills = box.left < edge.left - 0.5 || box.right > edge.right + 0.5
      || frame.localName !== "dialog" && (box.top < edge.top - 2 || box.bottom > edge.bottom + 2);
    if (spills) found.push(`${name(node)} spills out of its ${frame.classList[0] ?? frame.localName}`);
    if (box.left < 0 || box.right > innerWidth) found.push(`${name(node)} is off the screen`);
    for (const other of things.slice(0, at)) {
      if (!overlap(box, other.box) || node.contains(other.node) || other.node.contains(node)) continue;
      found.push(`${name(node)} overlaps ${name(other.node)}`);
    }
  }

  for (const element of [document.documentElement, root, ...root.querySelectorAll(":not(svg, svg *)")]) {
    const clips = element === document.documentElement || getComputedStyle(element).overflowX !== "visible";
    const excess = element.scrollWidth - element.clientWidth;
    if (clips && excess > 0 && is_shown(element)) found.push(`the ${element.localName} is ${excess} pixels too wide`);
  }

  return [...new Set(found)];
}
