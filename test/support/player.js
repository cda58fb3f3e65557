// Runs before the page's own script, for player.py.

// The game's timers are a thousand times quicker, but not the longer ones, by which the page gives
// up on its storage. Its date is `days` after 1 January 2027.
const realTimeout = setTimeout, realNow = Date.now, loadedAt = realNow()
var days = 0
window.setTimeout = (code, ms = 0, ...rest) => realTimeout(code, ms > 5000 ? ms : ms / 1000, ...rest)
window.requestAnimationFrame = code => realTimeout(() => code(performance.now()))
window.cancelAnimationFrame = clearTimeout
Date.now = () => Date.UTC(2027, 0, 1 + days, 12) + realNow() - loadedAt

// The browser refuses each transaction that does one of `faults`. A full disk refuses only writes.
var faults = []
const realGetAll = IDBObjectStore.prototype.getAll
for (const [name, kind] of [['get', 'read'], ['getAll', 'read'], ['put', 'write'], ['delete', 'delete']]) {
  const real = IDBObjectStore.prototype[name]
  IDBObjectStore.prototype[name] = function (...given) {
    if (faults.includes(kind)) queueMicrotask(() => { try { this.transaction.abort() } catch {} })
    return real.apply(this, given)
  }
}

// While `heldBack` is a list, the page only hears that a transaction has ended when that's called for.
const realTransaction = IDBDatabase.prototype.transaction
var underWay = 0, lastBusy = 0, heldBack = null
IDBDatabase.prototype.transaction = function (...given) {
  const transaction = realTransaction.apply(this, given)
  transaction.addEventListener('complete', event => {
    if (!heldBack) return
    event.stopImmediatePropagation()
    heldBack.push(() => transaction.dispatchEvent(new Event('complete')))
  })

  underWay++
  for (const end of ['complete', 'abort']) {
    transaction.addEventListener(end, () => { underWay--; lastBusy = performance.now() })
  }

  return transaction
}

// Waits until the page has left its storage alone for a moment.
async function settle() {
  do await new Promise(done => realTimeout(done, 10))
  while (underWay > 0 || performance.now() - lastBusy < 50)
}

const result = request => new Promise(done => request.onsuccess = () => done(request.result))

// The files in the one database that the page has made.
async function openFiles(mode) {
  const database = await result(indexedDB.open((await indexedDB.databases())[0].name))
  const transaction = realTransaction.call(database, 'files', mode)
  database.close()
  return transaction.objectStore('files')
}

// Keeps every tab waiting for the disk, until `isHolding` is cleared.
var isHolding = false
async function holdDisk() {
  const files = await openFiles('readwrite')
  const hold = () => { if (isHolding) files.count().onsuccess = hold }
  isHolding = true
  hold()
}

async function weeksOnDisk() {
  const files = await result(realGetAll.call(await openFiles('readonly')))
  const weeks = files.filter(file => file.key.startsWith('weeks/'))
  return Promise.all(weeks.map(file => new Response(file.body).json()))
}

const texts = selector => [...document.querySelectorAll(selector)].map(each => each.textContent)

// Plays from the departures by the sign alone, and gets the first few questions wrong, each in
// its own way. It gives false if the game stops it before the evening.
const playDay = wrong => new Promise(done => {
  const gates = {}, previous = {}
  let last = '', answered = 0
  const move = (city, gate) => [previous[city], gates[city]] = [gates[city], gate]
  const mistakes = city => {
    const others = texts('.gate .number').filter(gate => gate != gates[city] && gate != previous[city])
    const isTaken = gate => Object.values(gates).includes(gate)
    return [previous[city], others.find(isTaken), others.find(gate => !isTaken(gate))]
  }

  const finish = isOver => { watcher.disconnect(); done(isOver) }

  function look() {
    const [heading] = texts('.sign h2'), [sentence = ''] = texts('.sign .sentence')
    const words = sentence.replace(/[.?”]/g, '').split(' '), [city, verb] = words
    const scene = heading.split(' ', 2).join(' ')
    if (texts('dialog h2').includes('Carried on elsewhere')) return finish(false)
    if (heading.endsWith(' is over')) return finish(true)
    if (texts('dialog h2').includes('Paused')) return document.querySelector('dialog .primary').click()
    if (heading.endsWith('departures')) {
      for (const line of texts('.departures .sr-only')) gates[line.split(' ')[0]] = line.slice(-3, -1)
      return document.querySelector('.sign button').click()
    }

    if (scene == last) return
    last = scene
    if (verb == 'now') move(city, words[5])
    if (verb == 'and') { move(city, gates[words[2]]); move(words[2], previous[city]) }
    if (verb == 'takes') move(city, previous[words[5]])
    if (verb == 'asks,') {
      const gate = answered < wrong ? mistakes(words[5])[answered % 3] : gates[words[5]]
      answered++
      document.querySelector(`[aria-label="Gate ${gate}"]`).click()
    }
  }

  const watcher = new MutationObserver(look)
  watcher.observe(document.body, {subtree: true, childList: true, characterData: true, attributes: true})
  look()
})
