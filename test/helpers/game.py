"""What the scripts know about the game, and how they run their checks on the built page."""
import signal

from .chromium import POINTS_ALONG, Tab, open_browser, serve_site

# The number of the stranger in each round, which is also the key that picks it.
STRANGERS_OF_DIVE_42 = ["1", "3", "1", "3", "3", "1", "1", "1", "3", "2"]


class Game(Tab):
    """A tab that plays the game. `address` is the site's."""

    def __init__(self, chromium, address):
        super().__init__(chromium)
        self.address = address

    def follow(self, link):
        """The page takes a link out of the address once it has started that dive."""
        self.visit(self.address + link, until="() => !!document.querySelector('.animal') && !location.search")

    def follow_to_question(self, link):
        self.visit(self.address + link, until="() => !!document.querySelector(':modal')")

    def click_button(self, label):
        self.call("label => [...document.querySelectorAll('button')].find(it => it.textContent == label).click()", label)

    def win_rounds(self, strangers):
        for stranger in strangers:
            self.press(stranger, "n")

    def tick_arm(self, side, arm):
        """Clicks an arm's first limb on a side of the close look, such as ".first"."""
        [points] = self.call(POINTS_ALONG, f"{side} .arm-{arm} .spine")
        self.click_at(points[2])
        self.wait_for_element(f"{side} .arm-{arm} + .ticked")

    def leave_close_look(self):
        self.click(".back", until=".aquarium:not(:has(.bench))")

    def close_help(self):
        self.click(".panel .primary", until=".aquarium:not(:has(.panel))")

    def open_list_of_tanks(self):
        self.click(".tools .ghost", until=".tanks")


def run_checks(checks, kind=Game, link="/?dive=42", seconds=480):
    """Each check is a function, a screen and any further arguments. The function is given a tab of
    this kind, in a new browser that has nothing stored and has followed the link."""
    # A script that hangs is interrupted, which closes its browser on the way out.
    signal.signal(signal.SIGALRM, signal.default_int_handler)
    signal.alarm(seconds)

    address = serve_site()
    for check, screen, *arguments in checks:
        print(check.__name__, screen, *arguments, flush=True)
        with open_browser() as chromium:
            tab = kind(chromium, address)
            tab.emulate(screen)
            tab.follow(link)
            check(tab, *arguments)
