// Compares colors, which are [red, green, blue] from 0 to 255.

// From 0 for black to 1 for white, as WCAG defines it.
export function luminance(color) {
  const [red, green, blue] = color.map(channel =>
    channel <= 10 ? channel / 255 / 12.92 : ((channel / 255 + 0.055) / 1.055) ** 2.4,
  )
  return 0.2126 * red + 0.7152 * green + 0.0722 * blue
}

// WCAG's contrast if the first color is the paler, up to 21 for white on black. Otherwise under 1.
export const timesPaler = (a, b) => (luminance(a) + 0.05) / (luminance(b) + 0.05)

export const distance = (a, b) => Math.hypot(...a.map((channel, i) => channel - b[i]))
export const isWhite = color => luminance(color) > 0.95
export const isDark = color => luminance(color) < 0.05
export const isGold = ([red, green, blue]) => red > 180 && red > green && green > blue + 60
