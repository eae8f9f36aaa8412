import ./round { most_pearls }

// A round's three pearls, of which `count` are filled in.
pub view Pearls(count: Int) {
  <span class="pearls" role="img" aria-label={count.with_noun("pearl", "pearls")}>
    for i in 0..most_pearls { <i class="pearl" class.lost={i >= count}></i> }
  </span>
}
