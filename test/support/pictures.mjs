// Compares what the page shows before and after the browser resets its graphics.
import assert from "node:assert/strict";

// Chromium doesn't always smooth an edge the same way twice, and a few of a picture's bytes have
// been seen to differ by up to 11. Ground that's missing differs by 255.
const edgeNoise = 16;

// Each canvas's pixels, and the page's words. Reading a canvas itself would take it off the GPU.
export async function look(page) {
  const { pictures, words } = await page.run(() => ({
    pictures: [...document.querySelectorAll("canvas")].map(canvas => {
      const copy = new OffscreenCanvas(canvas.width, canvas.height).getContext("2d");
      copy.drawImage(canvas, 0, 0);
      return copy.getImageData(0, 0, canvas.width, canvas.height).data.join();
    }),
    words: document.body.innerText,
  }));

  return { pictures: pictures.map(picture => picture.split(",").map(Number)), words };
}

export function assertAlike(seen, wanted) {
  assert.equal(seen.words, wanted.words);
  assert.equal(seen.pictures.length, wanted.pictures.length);
  for (const [index, picture] of wanted.pictures.entries()) {
    assert.ok(picture.some(byte => byte > 0), `canvas ${index} was blank to begin with`);
    const wrong = picture.filter((byte, at) => !(Math.abs(byte - seen.pictures[index][at]) <= edgeNoise));
    assert.equal(wrong.length, 0, `${wrong.length} bytes of canvas ${index} differ`);
  }
}

export async function assertResetChangesNothing(page) {
  const before = await look(page);
  await page.resetGraphics();
  assertAlike(await look(page), before);
}
