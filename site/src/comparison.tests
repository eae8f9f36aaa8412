import test_tabs { BrowserTab, css }
import ./helpers/opening { open_game }
import ./helpers/playing { drawn_arm, pick, practice_in, study }
import ./helpers/spelling { spelled_tips }
import ./helpers/tracing { Trace, far_end, traced_arms, traces }
import ./point { Point }
import ./tanks { Tank }

with test_tabs

fn charted(tab: BrowserTab, arm: Int, part: Str) -> List<Trace> {
  traces(tab.attribute(css(".pair.arm-{arm} {part}"), "d") else panic("it isn't drawn"))
}

// Checks one half of a pair against the animal that it stands for, and returns its number of tips.
fn check_half(tab: BrowserTab, arm: Int, role: Str, number: Int) -> Int {
  pattern =
    traced_arms(charted(tab, arm, ".of-{role} .limbs") + charted(tab, arm, ".of-{role} .twig"))
  expect pattern == traced_arms(drawn_arm(tab, number, arm))
  spelled_tips(pattern)[0]
}

test "the chart shows the animals' own arms, counts their tips and threads those that match" {
  set_time_limit(2m)
  tank = each(Tank.all)
  tab = open_game()
  practice_in(tab, tank)
  lineup = study(tab)
  expect tab.count(css(".pair")) == 0
  pick(tab, lineup.stranger)
  var tips = 0, threads = 0
  for arm in 0..5 {
    above = check_half(tab, arm, "companion", lineup.companions[0])
    below = check_half(tab, arm, "stranger", lineup.stranger)
    expect tab.texts(css(".pair.arm-{arm} span")) == ["{above} tips", "{below} tips"]
    twigs = charted(tab, arm, ".of-companion .twig") + charted(tab, arm, ".of-stranger .twig")
    expect (tab.count(css(".changed.arm-{arm}")) == 0) == twigs.is_empty()
    for thread in charted(tab, arm, ".threads") {
      expect charted(tab, arm, ".of-companion .limbs").map(far_end).has(thread[0])
      expect charted(tab, arm, ".of-stranger .limbs").map(far_end).has(thread[1])
      expect thread[0].x == thread[1].x and thread[0].y < thread[1].y
      threads += 1
    }

    tips += above
  }

  // The twig's two tips have no partners, and nor has the tip that it moved to.
  expect threads == tips - 3
}

test "the chart shows and says where the stranger's twig came from, and where it went" {
  tab = open_game()
  pick(tab, study(tab).stranger)
  for arm in 0..5 {
    (usual, moved) =
      (charted(tab, arm, ".of-companion .twig"), charted(tab, arm, ".of-stranger .twig"))
    mirrored = usual.map(line => line.map(point => Point { x: point.x, y: 1000.0 - point.y }))
    missing = charted(tab, arm, ".missing-twig")
    expect missing.size == mirrored.size
    for i, line in missing {
      expect (far_end(line) - far_end(mirrored[i])).length() <= 1.0
    }

    label = tab.attribute(css(".pair.arm-{arm} svg"), "aria-label") else panic("it has no label")
    expect label.contains("lost") == (usual.size > 0)
      and label.contains("gained") == (moved.size > 0)
  }
}
