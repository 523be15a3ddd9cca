#!/usr/bin/env node
// Copies who pays whom from the built page, and checks the order in which Chromium draws each line.
// A page test can't, since it only measures the page's own elements.
import assert from "node:assert/strict"
import { spawn } from "node:child_process"
import { once } from "node:events"
import { mkdtemp, readFile, rm } from "node:fs/promises"
import { createServer } from "node:http"
import { tmpdir } from "node:os"
import { extname, join } from "node:path"

// A name as it's typed, and its visible characters as they're drawn from left to right.
const forward = name => ({ name, drawn: name.replaceAll(" ", "") })
const backward = name => ({ name, drawn: [...forward(name).drawn].reverse().join("") })

// Names with no right-to-left text. Some have no direction, and take their neighbors'.
const others = [forward("Ana B."), forward("李"), forward("12"), forward("🎂"), forward("(3)")]

const rightToLeft = [
  ...["דן", "עדי 2", "عمر", "ܡܪܝ", "ދވހ", "ߊߓߕ", "\ufb21\ufb22", "\ufe8d\ufea9", "𐤀𐤁", "𞤀𞤣"].map(backward),
  forward("١٢"),
  { name: "Jo דן", drawn: "Joןד" },
  { name: "דן Jo", drawn: "Joןד" },

  // A name that was pasted, or came in a link, may have marks that would act beyond its end.
  { name: "\u200f7", drawn: "7" },
  { name: "\u061c8", drawn: "8" },
  { name: "\u202bEd", drawn: "Ed" },
  { name: "\u202eFay", drawn: "yaF" },
  { name: "\u2067Gus", drawn: "Gus" },
  { name: "\u2069\u2069גל", drawn: "לג" },
  { name: "\u2066\u2068טל", drawn: "לט" },
  ...["\n", "\u001c", "\u0085", "\u2029"].map((end, at) => ({ name: `רן${end}${at}`, drawn: `${at}ןר` })),
]

async function checkLists() {
  const [ruth, cy] = [backward("רות"), forward("Cy")]
  for (const ben of [backward("דן"), backward("عمر")]) {
    await check(forward("Dinner"), ruth, [ben, cy])
  }

  // Everyone pays everyone, and each right-to-left name is also the only one on a list.
  const names = [...others, ...rightToLeft]
  for (const payee of names) {
    await check(forward("Dinner"), payee, names.filter(it => it != payee))
  }

  for (const one of rightToLeft) {
    await check(one, others[2], others.slice(3))
    await check(forward("1"), others[2], [one, ...others.slice(3)])
  }
}

// Each payer had a $40 dish, the payee paid for them all, and the first row is ticked.
async function check(title, payee, payers) {
  const diners = [payee, ...payers].map(({ name }, id) =>
    ({ id, name, paid: id ? 0 : 4000 * payers.length, is_guest: false, excused: [] }))
  const text = await copyListOf({
    title: title.name,
    diners,
    dishes: payers.map((_, at) => ({ id: 50 + at, name: "Pie", price: 4000, shares: [[at + 1, 1]] })),
    ticks: [{ from: 1, to: 0, amount: 4000 }],
    next_id: 100,
  })

  const expected = [
    `${title.drawn}:$${(40 * payers.length).toLocaleString("en")}.00`,
    ...payers.map((payer, at) => `${payer.drawn}→${payee.drawn}:$40.00${at ? "" : "(paid)"}`),
  ]

  for (const direction of ["ltr", "rtl", "auto"]) {
    const lines = await inPage(drawnLines, text, direction)
    assert.deepEqual({ direction, lines }, { direction, lines: expected })
  }
}

async function copyListOf(bill) {
  await inPage(saved => localStorage.setItem("bill", saved), JSON.stringify(bill))
  await load()
  return inPage(async () => {
    const copied = new Promise(resolve => navigator.clipboard.writeText = async text => resolve(text))
    for (const label of ["Send", "Copy who pays whom"]) {
      const find = () => [...document.querySelectorAll("button, [role=menuitem]")]
        .find(control => control.textContent.trim() == label)
      while (!find()) await new Promise(resolve => setTimeout(resolve, 10))
      find().click()
    }

    return copied
  })
}

// A field's characters can't be measured, so this draws them in a <pre>, which is laid out alike.
function drawnLines(text, direction) {
  const field = document.body.appendChild(document.createElement("pre"))
  Object.assign(field, { dir: direction, textContent: text })
  field.style.whiteSpace = "pre"
  const lines = text.split("\n").map(() => [])
  for (const { 0: char, index } of text.matchAll(/[^\s\p{Cc}\p{Cf}]/gu)) {
    const range = new Range()
    range.setStart(field.firstChild, index)
    range.setEnd(field.firstChild, index + char.length)
    const box = range.getBoundingClientRect()
    lines[text.slice(0, index).split("\n").length - 1].push({ char, x: box.x + box.width / 2 })
  }

  field.remove()
  return lines.map(line => line.sort((a, b) => a.x - b.x).map(({ char }) => char).join(""))
}

// The rest serves the site, and drives Chromium by its DevTools protocol.
const types = { ".html": "text/html", ".js": "text/javascript", ".css": "text/css" }
const server = createServer((request, response) => {
  readFile(join(process.env.SITE, request.url)).then(
    body => response.writeHead(200, { "content-type": types[extname(request.url)] ?? "" }).end(body),
    () => response.writeHead(404).end(),
  )
}).listen(0, "127.0.0.1")

// Chromium can't start its sandbox as root.
const sandbox = process.getuid() == 0 ? ["--no-sandbox"] : []
const profile = await mkdtemp(join(tmpdir(), "copied-list-"))
const chromium = spawn(
  process.env.CHROME_PATH ?? process.env.CHROME ?? "chromium",
  ["--headless", ...sandbox, "--remote-debugging-pipe", `--user-data-dir=${profile}`],
  { stdio: ["ignore", "ignore", "ignore", "pipe", "pipe"], timeout: 180_000 },
)
const exited = once(chromium, "exit")

let unread = "", lastId = 0, sessionId
chromium.stdio[4].setEncoding("utf8").on("data", data => {
  const messages = (unread + data).split("\0")
  unread = messages.pop()
  for (const message of messages.map(JSON.parse)) chromium.emit(`${message.id ?? message.method}`, message)
})

async function hear(name) {
  const stopped = exited.then(() => assert.fail("Chromium has stopped"))
  return (await Promise.race([once(chromium, name), stopped]))[0]
}

async function send(method, params = {}) {
  chromium.stdio[3].write(JSON.stringify({ id: ++lastId, method, params, sessionId }) + "\0")
  const { result, error } = await hear(`${lastId}`)
  assert.ifError(error ?? result.exceptionDetails?.exception.description)
  return result
}

async function inPage(code, ...values) {
  const expression = `(${code})(...${JSON.stringify(values)})`
  return (await send("Runtime.evaluate", { expression, awaitPromise: true, returnByValue: true })).result.value
}

function load() {
  const url = `http://127.0.0.1:${server.address().port}/index.html`
  return Promise.all([hear("Page.loadEventFired"), send("Page.navigate", { url })])
}

try {
  const { targetId } = await send("Target.createTarget", { url: "about:blank" })
  sessionId = (await send("Target.attachToTarget", { targetId, flatten: true })).sessionId
  await send("Page.enable")
  await load()
  await checkLists()
} finally {
  chromium.kill()
  await exited
  server.close()
  await rm(profile, { recursive: true, force: true, maxRetries: 10 })
}
