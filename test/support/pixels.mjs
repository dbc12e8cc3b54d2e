// Measures what a player can see in a screenshot. A picture here is a list of luminances.
import { inflateSync } from "node:zlib";

const linear = Array.from({ length: 256 }, (_, level) =>
  level <= 10 ? level / 255 / 12.92 : ((level / 255 + 0.055) / 1.055) ** 2.4);

function nearest(left, up, corner) {
  const off = value => Math.abs(left + up - corner - value);
  return [left, up, corner].reduce((best, value) => (off(value) < off(best) ? value : best));
}

// Reads the PNGs that Chromium writes, which have 8 bits to a channel and aren't interlaced.
function decode(png) {
  const chunks = [];
  for (let at = 8; at < png.length; at += png.readUInt32BE(at) + 12) {
    if (png.toString("ascii", at + 4, at + 8) !== "IDAT") continue;
    chunks.push(png.subarray(at + 8, at + 8 + png.readUInt32BE(at)));
  }

  const data = inflateSync(Buffer.concat(chunks));
  const channels = png[25] === 6 ? 4 : 3, size = png.readUInt32BE(16) * channels;
  const picture = [];
  let above = Buffer.alloc(size);
  for (let start = 0; start < data.length; start += size + 1) {
    const row = data.subarray(start + 1, start + 1 + size);
    for (let at = 0; at < size; at++) {
      const left = row[at - channels] ?? 0, up = above[at], corner = above[at - channels] ?? 0;
      row[at] += data[start] === 4 ? nearest(left, up, corner) : [0, left, up, (left + up) >> 1][data[start]];
    }

    for (let at = 0; at < size; at += channels) {
      picture.push(0.2126 * linear[row[at]] + 0.7152 * linear[row[at + 1]] + 0.0722 * linear[row[at + 2]]);
    }

    above = row;
  }

  return picture;
}

export const pictureOf = async (tab, box) => decode(await tab.screenshot(box));

// The ratio is WCAG's, which asks for 3 in a mark and 4.5 in words.
export const contrast = (a, b) => (Math.max(a, b) + 0.05) / (Math.min(a, b) + 0.05);

// The commonest shade behind some words is their background, and the furthest from it their ink.
export function contrastOfWords(picture) {
  const shades = [...Map.groupBy(picture, shade => shade).values()];
  const [background] = shades.reduce((a, b) => (a.length >= b.length ? a : b));
  return Math.max(...shades.map(([shade]) => contrast(shade, background)));
}

// A mark is clear if it covers as many pixels as a line round the box would.
export const isClear = (pixels, box) => pixels >= 2 * (box.width + box.height);
