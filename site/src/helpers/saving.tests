// What the page stores. The keys are written out again here, since old saves depend on them.
import test_tabs { BrowserTab }

pub const save_key = "odd-basket-star"
pub const unread_save_key = "odd-basket-star.unread"
pub const marks_key = "odd-basket-star-marks"
pub const ticks_key = "odd-basket-star-ticks"
pub const water_key = "odd-basket-star-still"

pub fn saved(tab: BrowserTab) -> Text? { tab.stored(:local, save_key) }
