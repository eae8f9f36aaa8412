// Helpers for the tests of the close look.
import test_tabs { BrowserTab, css }
import ../point { Point }
import ../sides { Side }
import ./tracing { Trace, tips, traces }

// The numbers that the sides show, such as "1, 2". It's empty if the look is closed.
pub fn pair(tab: BrowserTab) -> Text { tab.texts(css(".side h2")).join(", ") }

pub fn show(tab: BrowserTab, side: Side, number: Int) {
  tab.click("Show number {number} on the {side.name} side")
}

pub fn close_arm(tab: BrowserTab, side: Side, arm: Int) -> List<Trace> {
  traces(tab.attribute(css(".{side.name} .arm-{arm} .spine"), "d") else panic("it isn't drawn"))
}

pub fn close_lines(tab: BrowserTab, side: Side) -> List<Trace> {
  [0, 1, 2, 3, 4].flat_map(arm => close_arm(tab, side, arm))
}

// Where a point of a side's drawing is in the window, going by where the browser has put the body.
pub fn pixel_of(tab: BrowserTab, side: Side, point: Point) -> Point {
  body = tab.bounding_box(css(".{side.name} .disc circle"))
  middle = Point { x: body.x + body.width / 2.0, y: body.y + body.height / 2.0 }
  middle + point * (body.width / body_width)
}

const body_width = 224.0

pub fn click_at(tab: BrowserTab, pixel: Point) {
  tab.point_at(css(".bench"), pixel.x, pixel.y)
  tab.pointer_down()
  tab.pointer_up()
}

pub fn click_limb(tab: BrowserTab, side: Side, limb: Trace) {
  click_at(tab, pixel_of(tab, side, limb[limb.size / 2]))
}

// The limbs that are drawn gray within an element, such as ".first".
pub fn gray_limbs(tab: BrowserTab, within: Str) -> List<Trace> {
  [0, 1, 2, 3, 4].flat_map(arm => {
    ticked = css("{within} .arm-{arm} + .ticked")
    if tab.count(ticked) == 0 { return [] }
    outlines = traces(tab.attribute(ticked, "d") else panic("it has no path"))
    spines = traces(tab.attribute(css("{within} .arm-{arm} .spine"), "d") else panic("no spine"))
    spines.filter(spine => outlines.any(outline => is_outline_of(outline, spine)))
  })
}

fn is_outline_of(outline: Trace, spine: Trace) -> Bool {
  outline.size == 2 * spine.size + 1
    and (outline[2].toward(outline[outline.size - 3], 0.5) - spine[2]).length() < 1.5
}

// How many gray limbs each animal in the tank has.
pub fn gray_counts(tab: BrowserTab) -> List<Int> {
  List.filled_by(
    tab.count(css(".animal")),
    i => Int(gray_limbs(tab, ".animal:nth-child({i + 1})").size),
  )
}

// An arm's limbs, with the one at the body first.
pub fn arm_of(tab: BrowserTab, side: Side, tip_count: Int) -> List<Trace> {
  [0, 1, 2, 3, 4].map(arm => close_arm(tab, side, arm)).first_where(arm => tips(arm) == [tip_count])
    else panic("no arm has that many tips")
}

pub fn tick_arm(tab: BrowserTab, side: Side, tip_count: Int) {
  click_limb(tab, side, arm_of(tab, side, tip_count)[0])
}
