// Keeps a copy of the wordiest scene of each kind, and measures the copies, for large_text.py.
var scenes = new Map()

// Each announcement is paused once, so that its longer heading as a repeat is seen too.
function collectScenes() {
  new MutationObserver(() => {
    const play = document.querySelector('.play')
    if (!play || play.querySelector('dialog')) return
    const [heading] = texts('.sign h2'), length = scene => scene?.querySelector('.sign').textContent.length ?? 0
    const kind = heading.replace(/\d+/g, '') + texts('.spoken strong') + texts('.hint')
      + (heading.endsWith('departures') ? texts('.tag').length : '')
    if (length(play) > length(scenes.get(kind))) scenes.set(kind, play.cloneNode(true))
    if (/^Change(?!.*again)/.test(heading)) setTimeout(() => play.querySelector('[aria-label=Pause]').click())
  }).observe(document.body, {subtree: true, childList: true, characterData: true})
}

const boxes = selector => [...document.querySelectorAll(selector)].map(each => each.getBoundingClientRect())
const overlap = (a, b) => a.left < b.right && b.left < a.right && a.top < b.bottom && b.top < a.bottom
const anyOverlap = all => all.some((box, at) => all.slice(0, at).some(other => overlap(box, other)))

const allInside = (all, frame) => all.every(box =>
  box.left >= frame.left && box.right <= frame.right && box.top >= frame.top && box.bottom <= frame.bottom)

function faultsOfScene() {
  const page = document.documentElement, [sign] = boxes('.sign'), [terminal] = boxes('.terminal')
  const header = boxes('.calendar li, .tools button'), parts = boxes('.sign :is(h2, p, button, strong, .flaps, .portrait, .marks, small)')
  const gates = boxes('.gate .number, .gate .city'), labels = [...gates, ...boxes('.walker:not(.away) .tag')]
  return Object.entries({
    'it scrolls sideways': page.scrollWidth > page.clientWidth,
    'the header is out of the window': header.some(box => box.left < 0 || box.right > page.clientWidth),
    'the header overlaps itself': anyOverlap(header),
    "the gates' labels overlap": anyOverlap(gates),
    'labels overlap': anyOverlap(labels),
    'a label is cut off': !allInside(labels, terminal),
    'the sign is cut off': !allInside(parts, sign) || sign.height > innerHeight,
    'the sign overlaps itself': anyOverlap(parts),
  }).filter(([_, isSo]) => isSo).map(([fault]) => fault)
}

// Gives each fault that there is in this window, with the first scene that has it.
function misfits() {
  const found = {}
  for (const scene of scenes.values()) {
    document.querySelector('main').replaceChildren(scene)
    for (const fault of faultsOfScene()) found[fault] ??= `${texts('.sign h2')}, for ${texts('.tag').length}`
  }

  return found
}
