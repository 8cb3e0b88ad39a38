#!/usr/bin/env node
// Exports the printable document from the built page, and has Chromium lay it out for A4 landscape.
// A page test can't do that, since its tab only ever shows the page itself.
import assert from "node:assert/strict";
import { spawn } from "node:child_process";
import { once } from "node:events";
import { mkdtempSync, readFile, rmSync } from "node:fs";
import { createServer } from "node:http";
import { tmpdir } from "node:os";
import { extname, join } from "node:path";

// 297 mm less two margins of 14, at 96 pixels to the inch.
const paperWidth = 1016;
const headings = "Ref;Date;Ccy;Amount;Rate;Type;Applies to;Shipped;Arrived\n";

const types = { ".html": "text/html", ".js": "text/javascript", ".css": "text/css" };
const server = createServer((request, response) => {
  const path = request.url === "/" ? "index.html" : request.url;
  readFile(join(process.env.SITE, path), (error, body) =>
    response.writeHead(error ? 404 : 200, { "content-type": types[extname(path)] ?? "" }).end(body));
}).listen(0, "127.0.0.1");
await once(server, "listening");
const address = `http://127.0.0.1:${server.address().port}/`;

const profile = mkdtempSync(join(tmpdir(), "printing-"));
const chromium = spawn(
  process.env.CHROME_PATH ?? "chromium",
  ["--headless", "--remote-debugging-pipe", `--user-data-dir=${profile}`, "--hide-scrollbars"]
    .concat(process.env.STET_NO_BROWSER_SANDBOX ? ["--no-sandbox"] : []),
  { stdio: ["ignore", "ignore", "ignore", "pipe", "pipe"], timeout: 240_000 },
);

const waiting = new Map();
let lastId = 0, unread = "", sessionId;
chromium.stdio[4].setEncoding("utf8").on("data", (text) => {
  const messages = (unread + text).split("\0");
  unread = messages.pop();
  for (const message of messages.map((one) => JSON.parse(one))) {
    waiting.get(message.id ?? message.method)?.(message);
  }
});
chromium.on("exit", () => server.close());

const next = (key) => new Promise((resolve) => waiting.set(key, resolve));

async function send(method, params = {}) {
  chromium.stdio[3].write(JSON.stringify({ id: ++lastId, sessionId, method, params }) + "\0");
  const { result, error } = await next(lastId);
  assert.equal(error ?? result.exceptionDetails, undefined);
  return result;
}

async function inTab(code, argument) {
  const expression = `(${code})(${JSON.stringify(argument)})`;
  return (await send("Runtime.evaluate", { expression, awaitPromise: true, returnByValue: true }))
    .result.value;
}

const visit = (url) => Promise.all([next("Page.loadEventFired"), send("Page.navigate", { url })]);

// Runs in the page. It accepts any suggestions, and returns the file that would be downloaded.
async function exportDocument() {
  const button = (label) =>
    [...document.querySelectorAll("button, a")].find((one) => label.test(one.textContent.trim()));
  const shown = async (label) => {
    while (!button(label)) await new Promise((resolve) => setTimeout(resolve, 20));
    return button(label);
  };

  (await shown(/Correct$/)).click();
  await shown(/^Clear all$/);
  button(/^Accept/)?.click();
  (await shown(/^Go to sign-off$/)).click();
  const file = new Promise((resolve) => (URL.createObjectURL = (blob) => (resolve(blob), "#")));
  (await shown(/^Printable document$/)).click();
  return (await file).text();
}

// Runs in the document. It returns the rows of Documents, and what doesn't fit or is split.
function inspect(width) {
  const faults = [], range = document.createRange();
  for (const box of document.querySelectorAll("th, td, p")) {
    range.selectNodeContents(box);
    const edge = Math.min(width, (box.closest("section") ?? box).getBoundingClientRect().right);
    if (range.getBoundingClientRect().right > edge + 0.5) faults.push(`cut off: ${box.textContent}`);
  }

  const texts = document.createTreeWalker(document.body, NodeFilter.SHOW_TEXT);
  while (texts.nextNode()) {
    for (const figure of texts.currentNode.data.matchAll(/[+−]?(¥|\b(USD|JPY) )[\d,.]*\d/g)) {
      range.setStart(texts.currentNode, figure.index);
      range.setEnd(texts.currentNode, figure.index + figure[0].length);
      const lines = new Set([...range.getClientRects()].map((piece) => Math.round(piece.top)));
      if (lines.size > 1) faults.push(`split: ${figure[0]}`);
    }
  }

  const table = [...document.querySelectorAll("h2")].find((title) => title.textContent === "Documents");
  const rows = [...table.nextElementSibling.rows].slice(1);
  return {
    faults: faults.map((fault) => fault.slice(0, 60)),
    documents: rows.map((row) => [...row.cells].slice(2).map((cell) => cell.textContent).join(" ")),
  };
}

async function print(title, work) {
  const paper = { work: { month_end: "2026-03-31", closing: "2026-03-31", ...work } };
  await send("Emulation.setEmulatedMedia", { media: "screen" });
  await visit(address);
  await inTab((text) => localStorage.setItem("workpaper", text), JSON.stringify(paper));
  await visit(address);
  const html = await inTab(exportDocument);

  await visit("about:blank");
  await send("Emulation.setEmulatedMedia", { media: "print" });
  await inTab((text) => (document.write(text), document.close()), html);
  const { faults, documents } = await inTab(inspect, paperWidth);
  if (faults.length > 0) {
    console.log(`${title}: ${faults.length} faults, such as ${faults[0]}`);
    process.exitCode = 1;
  }

  return documents;
}

const company = (rows, name = "") => ({ name, ledger: headings + rows });

// A later month, so that it has every table. Each layer has a figure of about this many digits, and
// the reference is also in the names, a note and an explanation.
function everyTable(reference, count, digits) {
  const size = 10 ** (digits - 1), dollars = size / 100;
  const difference = { item_id: "", layer: "transit", yen: -size };
  const rows = (name, amount, rest = "100") => `${name};2026-03-05;USD;${amount};${rest}\n`;
  return {
    seller: company(
      rows(`${reference}1`, 1).repeat(count) + rows("B", dollars) + rows("C", dollars) +
        rows(`${reference}2`, (dollars * 99) / 100) + `${reference}3;2026-02-20;JPY;5\n`,
      reference,
    ),
    buyer: company(
      rows(`${reference}1`, 1).repeat(count) + rows("B", (dollars * 11) / 10) + rows("C", dollars, "110") +
        rows(`${reference}4`, dollars) + rows("D", dollars / 2, "100;;;2026-03-05;2026-04-05") +
        rows("F", dollars / 4, "100;Fee") + `X;2026-03-31;USD;${-dollars / 5};100\n`,
      reference,
    ),
    notes: { "invoice:b:USD": `${reference} `.repeat(3) + `Ask for −¥${size.toLocaleString("en")}. `.repeat(9) },
    opening: {
      closing: "2026-02-28",
      agreed: -size,
      reversals: [{ name: reference, reversed: { difference, side: "buyer" } }],
    },
  };
}

async function checkEveryKind() {
  for (const reference of ["INV-", "W".repeat(120), "請求書".repeat(40), "9".repeat(1000), "a b ".repeat(30)]) {
    for (const count of [1, 200]) {
      for (const digits of [5, 8, 11, 15]) {
        const title = `${count} rows of ${reference.slice(0, 6)}, with ${digits} digits`;
        assert.equal((await print(title, everyTable(reference, count, digits))).length, 10);
      }
    }
  }
}

async function checkManyRows() {
  const long = "A1".repeat(60);
  for (const [reference, count] of [["INV-2026-0301", 15], ["INV-2026-0301", 200], [long, 15]]) {
    const documents = await print(`${count} rows of ${reference.slice(0, 13)}`, {
      seller: company(
        `${reference};2026-03-05;USD;100;150\n`.repeat(count) + "INV-2026-0302;2026-03-05;USD;1000;150",
      ),
      buyer: company(
        `${reference};2026-03-05;USD;${count * 100};149\nINV-2026-0302;2026-03-05;USD;900;150`,
      ),
    });
    assert.deepEqual(documents, [
      count === 15
        ? "¥225,000 ¥223,500 ¥1,500 ¥0 ¥1,500 ¥0 ¥0 ¥0"
        : "¥3,000,000 ¥2,980,000 ¥20,000 ¥0 ¥20,000 ¥0 ¥0 ¥0",
      "¥150,000 ¥135,000 ¥15,000 ¥0 ¥0 ¥0 ¥15,000 ¥0",
    ]);
  }
}

try {
  const { targetId } = await send("Target.createTarget", { url: "about:blank" });
  await send("Browser.setDownloadBehavior", { behavior: "deny" });
  ({ sessionId } = await send("Target.attachToTarget", { targetId, flatten: true }));
  await send("Page.enable");
  await send("Emulation.setDeviceMetricsOverride", {
    width: paperWidth, height: 688, deviceScaleFactor: 1, mobile: false,
  });
  await checkManyRows();
  await checkEveryKind();
} finally {
  sessionId = undefined;
  await Promise.all([once(chromium, "exit"), send("Browser.close")]);
  rmSync(profile, { recursive: true, force: true, maxRetries: 5 });
}
