// Reads the text back from a PDF that Chromium wrote. It knows just the operators that Chromium uses.
import zlib from "node:zlib"

// Gives each page's runs of text in the order they're drawn, as { text, size, x, y }. The numbers
// are in points on the paper, from its bottom left corner.
export function readPages(pdf) {
  const objects = new Map([...pdf.toString("latin1").matchAll(/(\d+) 0 obj(.*?)endobj/gs)]
    .map(([, number, body]) => [number, body]))

  function streamNamed(name, owner) {
    const body = objects.get(owner.match(`/${name} (\\d+)`)[1])
    const stream = body.slice(body.indexOf("stream\n") + 7)
    return body.includes("/FlateDecode") ? zlib.inflateSync(Buffer.from(stream, "latin1")).toString() : stream
  }

  const fonts = new Map([...objects].filter(([, body]) => body.includes("/ToUnicode "))
    .map(([number, body]) => [`/F${number}`, readGlyphs(streamNamed("ToUnicode", body))]))

  return [...objects.values()].filter(body => body.includes("/Type /Page\n"))
    .map(page => readRuns(streamNamed("Contents", page), fonts))
}

const fromHex = digits => parseInt(digits, 16)

// Maps each of a font's glyphs to its text. A line gives one glyph, or a range of them.
function readGlyphs(table) {
  const glyphs = new Map()
  const lines = table.split("endcodespacerange")[1].matchAll(/^<(\w+)>(?: <(\w+)>)? <(\w+)>$/gm)
  for (const [, first, last = first, text] of lines) {
    for (let step = 0; step <= fromHex(last) - fromHex(first); step += 1) {
      const units = text.match(/.{4}/g).map(unit => fromHex(unit) + step)
      glyphs.set(fromHex(first) + step, String.fromCharCode(...units))
    }
  }

  return glyphs
}

function multiply([a, b, c, d, x, y], [A, B, C, D, X, Y]) {
  return [a * A + b * C, a * B + b * D, c * A + d * C, c * B + d * D, x * A + y * C + X, x * B + y * D + Y]
}

function readRuns(contents, fonts) {
  const runs = [], saved = []
  let matrix = [1, 0, 0, 1, 0, 0], glyphs, fontSize
  for (const line of contents.split("\n")) {
    const words = line.split(" "), operator = words.pop()
    if (operator === "q") saved.push(matrix)
    if (operator === "Q") matrix = saved.pop()
    if (operator === "cm") matrix = multiply(words.map(Number), matrix)
    if (operator === "Tf") [glyphs, fontSize] = [fonts.get(words[0]), Number(words[1])]
    if (operator === "Tm") {
      const [scale, , , , x, y] = multiply(words.map(Number), matrix)
      runs.push({ text: "", size: Math.round(fontSize * scale * 10) / 10, x, y })
    }

    if (operator === "Tj") {
      runs.at(-1).text += words.at(-1).match(/\w{4}/g).map(it => glyphs.get(fromHex(it))).join("")
    }
  }

  return runs
}
