"""Opens the page on a GPU, restarts that, and looks at the view."""
import contextlib
import time

from .chromium import open_site

# These put every canvas on a GPU, which is drawn in software.
ON_GPU = "--use-gl=angle --use-angle=swiftshader --ignore-gpu-blocklist --enable-gpu-rasterization"


@contextlib.contextmanager
def open_on_gpu(*flags):
    # A scrollbar would lie over the view's edge, and its thumb changes with the number of tickets.
    with open_site(*ON_GPU.split(), "--hide-scrollbars", *flags) as browser:
        resize(browser, 360)
        yield browser


def resize(browser, width):
    """Returns once the canvas has followed the window."""
    browser.resize(width, 740)
    browser.expect_count(f"#lane[width='{3 * width}']", 1)


def restart_graphics(browser):
    """Returns once the view's canvas has been lost. It's given back about half a second later."""
    browser.evaluate("""{
      const canvas = document.querySelector('#lane')
      delete canvas.dataset.lost
      canvas.oncontextlost = () => { canvas.dataset.lost = '' }
    }""")
    browser.call("Browser.crashGpuProcess")
    browser.expect_count("#lane[data-lost]", 1)


def is_same(seen, wanted):
    """Chromium rounds an edge's color differently, by 1 in 255, if it's painted twice in a frame."""
    return all(abs(a - b) <= 1 for a, b in zip(seen, wanted, strict=True))


def expect_view(browser, wanted, is_alike=is_same):
    deadline = time.monotonic() + 60
    while not is_alike(seen := browser.picture("#lane"), wanted):
        assert time.monotonic() < deadline, describe_change(seen, wanted)


def describe_change(seen, wanted):
    changes = [abs(a - b) for a, b in zip(seen, wanted) if a != b]
    share = len(changes) / len(wanted)
    return f"{share:.2%} of the view isn't as it was, by up to {max(changes)} in 255"


def stand_at(browser, wall):
    """A punched ticket would set her going, so the help is opened at once, which brakes."""
    browser.evaluate(f"""
      document.querySelectorAll('.ticket')[{wall}].click()
      document.querySelector('.marquee button:last-child').click()""")
    browser.click("Close")


def picture_of(browser, wall):
    stand_at(browser, wall)
    return browser.picture("#lane")


def expect_walls(browser, walls, **how):
    for wall, picture in enumerate(walls):
        stand_at(browser, wall)
        expect_view(browser, picture, **how)


def is_nearly(seen, wanted):
    """A canvas that's coarse, or off the GPU, smooths edges differently."""
    return sum(abs(a - b) for a, b in zip(seen, wanted, strict=True)) / len(wanted) < 4

