// Measures colors that are written as a computed style gives them.
const channels = (color) => color.match(/[\d.]+/g).map(Number);
export const opacity = (color) => channels(color)[3] ?? 1;

// These two are as the accessibility guidelines, WCAG, define them.
function luminance(color) {
  const [red, green, blue] = channels(color)
    .map((channel) => channel / 255)
    .map((share) => (share <= 0.04045 ? share / 12.92 : ((share + 0.055) / 1.055) ** 2.4));
  return 0.2126 * red + 0.7152 * green + 0.0722 * blue;
}

export function contrast(one, other) {
  const [dark, light] = [one, other].map(luminance).sort((a, b) => a - b);
  return (light + 0.05) / (dark + 0.05);
}
