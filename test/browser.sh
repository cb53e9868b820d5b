#!/bin/sh
# Has a real browser draw the picture, with sand and without, and compares the pixels. Every grain
# has to show, at its own place on a drum that's the right way up, and nothing else may differ.
set -eu

if ! command -v chromium > /dev/null; then
  echo "chromium isn't installed" > "$SKIP_FILE"
  exit 0
fi

cat > compare.js <<'END'
function pixelsOf(image) {
  const context = new OffscreenCanvas(image.width, image.height).getContext("2d");
  context.drawImage(image, 0, 0);
  return new Uint32Array(context.getImageData(0, 0, image.width, image.height).data.buffer);
}

onload = () => {
  const [withSand, without] = [pixelsOf(sand), pixelsOf(bare)];
  const place = i => [i % bare.width + 0.5, Math.floor(i / bare.width) + 0.5];
  const isSkin = (x, y) => without[y * bare.width + x] == 0xff352a24;

  // The first drawing is the first run of rows that have the skin's color.
  let [left, right, top, bottom] = [Infinity, 0, Infinity, 0];
  for (let y = 0; y < bare.height && (bottom == 0 || bottom == y); y++) {
    for (let x = 0; x < bare.width - 9; x++) {
      if (!isSkin(x, y) || !isSkin(x + 4, y) || !isSkin(x + 9, y)) continue;
      [left, right] = [Math.min(left, x), Math.max(right, x + 10)];
      [top, bottom] = [Math.min(top, y), y + 1];
    }
  }

  // The rim starts at its lower left corner. Its second is the farthest right, and its last the top.
  const pointsOf = path => [...path.matchAll(/[ML](\S+) ([-\d.]+)/g)].map(([, x, y]) => [+x, +y]);
  const [[x0, y0], [x1], , , , [, y1]] = pointsOf(rimPath);
  const grains = pointsOf(sandPath).map(([x, y]) =>
    [left + (right - left) * (x - x0) / (x1 - x0), bottom - (bottom - top) * (y - y0) / (y1 - y0)]);
  const changed = [...withSand.keys()].filter(i => withSand[i] != without[i]);
  const lit = changed.filter(i => (withSand[i] & 255) > (without[i] & 255) + 10).map(place);
  const isNear = (a, b) => Math.hypot(a[0] - b[0], a[1] - b[1]) < 3;
  const shown = grains.filter(grain => lit.some(pixel => isNear(grain, pixel)));
  const stray = changed.map(place).filter(pixel => !grains.some(grain => isNear(grain, pixel)));
  document.body.textContent = `${shown.length} grains show, and ${stray.length} pixels stray`;
};
END

# Checks a drum of 30 by 20 units, given the unit and its lower left corner, in millimeters.
check() {
  # No turn or mirror image of this outline is the same.
  printf '%s\n' 'corner 0 0' 'corner 30 0' 'corner 30 9' 'corner 12 9' 'corner 12 20' 'corner 0 20' \
    'drive 20 4' | awk -v unit="$1" -v x="$2" -v y="$3" '{ print $1, x + unit * $2, y + unit * $3 }' > ell.drum
  "$PROGRAM" ell.drum -n 3 --grid 2000 -p 1.2x --grains 300 -o sand.svg > /dev/null
  "$PROGRAM" ell.drum -n 3 --grid 2000 -p 1.2x --grains 0 -o bare.svg > /dev/null

  cat > compare.html <<END
<img id="sand" src="data:image/svg+xml;base64,$(base64 < sand.svg)">
<img id="bare" src="data:image/svg+xml;base64,$(base64 < bare.svg)">
<script>
const rimPath = "$(sed -n 's/.*id="rim" d="\([^"]*\)".*/\1/p' sand.svg)";
const sandPath = "$(sed -n 's/.*class="sand".* d="\([^"]*\)".*/\1/p' sand.svg)";
$(cat compare.js)
</script>
END

  # The page is our own, and Chromium's sandbox won't start in many containers.
  HOME=$PWD timeout 120 chromium --headless --no-sandbox --disable-gpu --disable-background-networking \
    --user-data-dir=profile --dump-dom "file://$PWD/compare.html" > verdict 2> log || { cat log; exit 1; }
  grep -q '>300 grains show, and 0 pixels stray<' verdict || { echo "$*: $(tail -c 200 verdict)"; exit 1; }
}

check 10 0 0
check 10 9000 0

# The farthest drum, one that's nearly the largest, and a tiny one.
check 10 -100000 99800
check 6000 -90000 -60000
check 0.1 0 0
