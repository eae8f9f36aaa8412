const owner = Owner { seed: 420, animal: 1 }

// A limb is named by the turns that lead to it, so "" is at the body and "lr" is two forks out.
const names: List<Text> = ["", "l", "r", "ll", "lr", "rl", "rr", "lll", "llr"]

fn site_named(name: Str) -> Site {
  Site { arm: 0, route: name.bytes.map(c => if c == 'l' { Turn.left } else { Turn.right }) }
}

fn after_taps(taps: [Text]) -> List<Text> {
  var ticks = Ticks()
  for name in taps { ticks.tap(owner, site_named(name)) }

  names.filter(name => ticks.has(owner, site_named(name)))
}

test "a tick nearer the body takes in those beyond, and a tap anywhere clears the whole branch" {
  expect after_taps(["ll"]) == ["ll", "lll", "llr"]
  expect after_taps(["ll", "rr", "l"]) == ["l", "ll", "lr", "rr", "lll", "llr"]
  expect after_taps(["ll", "rr", "l", "lr"]) == ["rr"]
  expect after_taps(["ll", "rr", "", "llr"]) == []
}

test "ticking both branches of a fork leaves them two, and doesn't tick the limb before it" {
  expect after_taps(["rl", "rr"]) == ["rl", "rr"] and after_taps(["rl", "rr", "rl"]) == ["rr"]
}

// This keeps only which limbs are gray. A branch begins at the gray limb that's nearest the body.
test "any taps give what a plain model does" (choices: List<u8>) {
  taps = choices.map(choice => names[Int(choice) % names.size])
  var gray = List<Text>()
  for tap in taps {
    root = gray.filter(name => tap.starts_with(name)).min_by(name => name.size)
    gray = if root is some(start) {
      gray.filter(name => not name.starts_with(start))
    } else {
      names.filter(name => gray.has(name) or name.starts_with(tap))
    }
  }

  expect after_taps(taps) == gray
}

test "clearing an animal leaves the others, and other rounds, alone" {
  owners = [owner, Owner { seed: 420, animal: 0 }, Owner { seed: 421, animal: 1 }]
  var ticks = Ticks()
  for one in owners { ticks.tap(one, site_named("l")) }

  ticks.clear(owner)
  expect owners.map(one => ticks.has(one, site_named("lr"))) == [false, true, true]
}

// Stored ticks have to go on meaning the same limbs.
test "ticks are read as they were written, unless one branch lies within another" {
  branch = `{"owner":{"seed":420,"animal":1},"root":{"arm":0,"route":["left"]}}`
  ticks = json.decode<Ticks>(`{"branches":[` + branch + "]}")
  expect names.filter(name => ticks.has(owner, site_named(name))) == after_taps(["l"])
  trunk = branch.replace(`"left"`, "")
  expect json.try_decode<Ticks>(`{"branches":[` + "{branch},{trunk}]}") is none
}
