#!/usr/bin/env python3
"""Every text has enough contrast to be read, including the notice that a full storage brings."""
from support.chromium import open_site

FILL_STORAGE = """
for (let size = 1 << 22, key = 0; size >= 1; ) {
  try { localStorage.setItem(key++, 'x'.repeat(size)) } catch { size >>= 1 }
}"""

# Lists the texts whose contrast is under WCAG's 4.5 to 1. It can't judge one that lies on a picture.
FAINT_TEXTS = """() => {
  const pen = document.createElement('canvas').getContext('2d')
  const channels = color => {
    pen.clearRect(0, 0, 1, 1)
    pen.fillStyle = color
    pen.fillRect(0, 0, 1, 1)
    return [...pen.getImageData(0, 0, 1, 1).data].map(it => it / 255)
  }
  const linear = it => it <= 0.04045 ? it / 12.92 : ((it + 0.055) / 1.055) ** 2.4
  const light = ([r, g, b]) => 0.05 + 0.2126 * linear(r) + 0.7152 * linear(g) + 0.0722 * linear(b)
  const ground = element => {
    const color = channels(getComputedStyle(element).backgroundColor)
    return color[3] == 1 ? color : ground(element.parentElement)
  }
  const contrast = element => {
    const ratio = light(channels(getComputedStyle(element).color)) / light(ground(element))
    return Math.max(ratio, 1 / ratio)
  }
  const hasText = it => [...it.childNodes].some(node => node instanceof Text && node.data.trim())
  return [...document.querySelectorAll('body :not(svg *, .thumbnail *)')]
    .filter(it => hasText(it) && contrast(it) < 4.5)
    .map(it => `${it.textContent} (${contrast(it).toFixed(1)} to 1)`)
}"""


def expect_legible(browser):
    faint = browser.evaluate(f"({FAINT_TEXTS})()")
    assert not faint, faint


with open_site() as browser:
    browser.evaluate(FILL_STORAGE)
    browser.click("Draw a loop")
    browser.draw_dot()
    browser.expect_count("dialog [role=alert] span", 1)
    expect_legible(browser)
    browser.click("Close")
    browser.click("How it works")
    browser.expect_count("dialog.help", 1)
    expect_legible(browser)
