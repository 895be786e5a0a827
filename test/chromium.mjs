// Serves the built site on the loopback address, and drives Chromium by its DevTools protocol.
import { spawn } from "node:child_process"
import { once } from "node:events"
import { mkdtemp, readFile, rm } from "node:fs/promises"
import { existsSync } from "node:fs"
import { createServer } from "node:http"
import { tmpdir } from "node:os"
import { delimiter, extname, join } from "node:path"

const types = { ".html": "text/html", ".js": "text/javascript", ".css": "text/css" }

export async function serve(folder) {
  const server = createServer(async (request, response) => {
    const path = new URL(request.url, "http://127.0.0.1").pathname
    const file = join(folder, path === "/" ? "index.html" : path)
    if (!existsSync(file)) return response.writeHead(404).end()
    response.writeHead(200, { "content-type": types[extname(file)] ?? "application/octet-stream" })
    response.end(await readFile(file))
  })

  await once(server.listen(0, "127.0.0.1").unref(), "listening")
  return `http://127.0.0.1:${server.address().port}/`
}

function findChromium() {
  const { CHROME, CHROME_PATH, PATH } = process.env
  const names = ["chromium", "chromium-browser", "google-chrome"]
  const places = PATH.split(delimiter).flatMap(folder => names.map(name => join(folder, name)))
  const found = CHROME || CHROME_PATH || places.find(existsSync)
  if (!found) throw new Error("Chromium isn't on PATH. Set CHROME_PATH to where it is.")
  return found
}

export async function launch() {
  const profile = await mkdtemp(join(tmpdir(), "horns-"))

  // It loads only our own page, and its sandbox can't start in most containers.
  const flags = ["--headless", "--no-sandbox", "--disable-gpu", "--disable-background-networking"]
  const child = spawn(
    findChromium(),
    [...flags, "--disable-dev-shm-usage", "--remote-debugging-pipe", `--user-data-dir=${profile}`],
    { stdio: ["ignore", "ignore", "ignore", "pipe", "pipe"] },
  )

  const waiting = new Map()
  let lastId = 0, unread = ""
  child.stdio[4].setEncoding("utf8").on("data", chunk => {
    const messages = chunk.split("\0")
    messages[0] = unread + messages[0]
    unread = messages.pop()
    for (const reply of messages.map(text => JSON.parse(text))) {
      waiting.get(reply.id)?.(reply)
      waiting.delete(reply.id)
    }
  })

  const exited = once(child, "exit").then(() => ({ error: { message: "Chromium has exited" } }))

  async function send(method, params = {}, sessionId) {
    const id = ++lastId
    child.stdio[3].write(JSON.stringify({ id, method, params, sessionId }) + "\0")
    const { result, error } = await Promise.race([new Promise(got => waiting.set(id, got)), exited])
    if (error) throw new Error(`${method}: ${error.message}`)
    return result
  }

  // Chromium exits when its pipe closes, so it doesn't outlive a script that's killed either.
  async function close() {
    child.stdio[3].end()
    await exited
    await rm(profile, { recursive: true, force: true, maxRetries: 10 })
  }

  return { send, close }
}
