// Runs in the page. Gives what's wrong with its layout, and the size of each piece of its text.
export function inspect() {
  const faults = [];
  const root = document.documentElement;
  const scope = document.querySelector("dialog[open]") ?? document.body;
  const box = element => element.getBoundingClientRect();
  const shows = element => element.checkVisibility({ opacityProperty: true })
    && !element.closest(".sr-only, svg *");
  const all = selector => [...scope.querySelectorAll(selector)].filter(shows);
  const overlap = (a, b, slack = 0) => Math.min(a.right, b.right) - Math.max(a.left, b.left) > slack
    && Math.min(a.bottom, b.bottom) - Math.max(a.top, b.top) > slack;

  // Each line of text, without the room above and below its letters.
  const [pieces, sizes] = [[], {}];
  const walker = document.createTreeWalker(scope, NodeFilter.SHOW_TEXT);
  while (walker.nextNode()) {
    const [name, element] = [walker.currentNode.data.trim(), walker.currentNode.parentElement];
    if (!name || !shows(element)) continue;
    const size = parseFloat(getComputedStyle(element).fontSize);
    sizes[`${element.localName} "${name}"`] = size;
    const range = document.createRange();
    range.selectNode(walker.currentNode);
    for (const { left, right, top, bottom } of range.getClientRects()) {
      const [middle, isText] = [(top + bottom) / 2, true];
      const area = { left, right, top: middle - size * 0.45, bottom: middle + size * 0.45 };
      pieces.push({ name, element, area, isText });
    }
  }

  const things = "button:not(.handle), button > svg, input, .stars, .pennant, .forecast li, .result, .board";
  for (const element of all(things)) {
    const name = element.ariaLabel || element.className || element.textContent;
    pieces.push({ name: `[${name}]`, element, area: box(element) });
  }

  for (const [i, { name, element, area, isText }] of pieces.entries()) {
    if (area.left < 0 || area.right > root.clientWidth || area.top + scrollY + scope.scrollTop < 0) {
      faults.push(`${name} is off the page`);
    }

    // A ring's tag floats over the picture, and may reach past it.
    if (element.matches(".tag")) continue;

    const holders = "button, li, .result, .masthead, .forecast, .controls, .briefing, .game, dialog";
    const holder = (isText ? element : element.parentElement).closest(holders);
    const room = box(holder);
    const bottom = holder.matches("dialog") ? room.top + holder.scrollHeight : room.bottom;
    if (area.left < room.left - 1 || area.right > room.right + 1 || area.bottom > bottom + 1) {
      faults.push(`${name} spills out of its ${holder.className || holder.localName}`);
    }

    for (const other of pieces.slice(0, i)) {
      const isInside = !isText && element.contains(other.element)
        || !other.isText && other.element.contains(element);
      const isOnBoard = [[element, other.element], [other.element, element]]
        .some(([a, b]) => a.matches(".board") && b.closest(".result"));
      if (!isInside && !isOnBoard && !other.element.matches(".tag") && overlap(area, other.area, 0.5)) {
        faults.push(`${name} overprints ${other.name}`);
      }
    }
  }

  for (const element of [root, scope]) {
    if (element.scrollWidth > element.clientWidth) faults.push("it scrolls sideways");
  }

  if (box(document.querySelector(".board")).width < 9 * 24) faults.push("the squares are too small");
  for (const key of all(".key")) {
    if (overlap(box(key), box(document.querySelector(".tally")))) faults.push("the key covers the tally");
  }

  for (const card of all(".won")) {
    const boats = [...document.querySelectorAll(".board .pirogue")];
    if (boats.some(boat => overlap(box(boat), box(card)))) faults.push("the card covers a boat");
  }

  return { faults, sizes };
}
