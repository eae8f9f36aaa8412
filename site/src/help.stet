// How to play, with a picture of what does and doesn't count as a difference.
import widgets/dialog
import widgets/shortcuts

pub view Help(on.close) {
  <dialog.Dialog class="panel" aria-label="How to play" on.close={on.close()}>
    <h2 tabindex="-1" autofocus>"How to play"</h2>
    <p>
      "A basket star's arms divide again and again. All the animals in a tank have the same number "
      "of tips, and all but one have the same arrangement of forks. Pick the stranger."
    </p>
    <div class="examples">
      <Example title="One arm" caption="It splits into one tip and three.">
        <path d="M50 96V72L20 46M50 72L62 52L42 30M62 52L74 32L62 10M74 32L90 12"/>
      </Example>
      <Example title="The same" caption="Curled and swapped, it's still one and three.">
        <path d="M52 96Q44 86 52 74Q88 70 88 50C88 36 70 38 74 50M52 74Q38 66 40 52Q14 56 8 42C4 30 20 28 18 38"/>
        <path d="M40 52Q50 44 48 32Q30 26 30 14C30 4 44 6 40 14M48 32Q74 32 76 16C76 4 60 6 64 16"/>
      </Example>
      <Example title="Different" caption="A twig has moved, so it's two and two.">
        <path d="M50 96V72L28 50M50 72L72 50L58 24M72 50L88 24"/>
        <path class="twig" d="M12 24L28 50L42 24"/>
      </Example>
    </div>
    <ul>
      <li>"A round is worth three pearls. A wrong pick costs one, and a second ends the round."</li>
      <li>"The lamp costs a pearl, and shades the arms that don't matter."</li>
      <li>
        "Look closer shows two animals large and still, for free. After the round, it shows the "
        "twig on the curled animals."
      </li>
      <li>
        "Up close, tap a limb that you've matched to tick it off, with all that grows from it. It "
        "turns gray, right or wrong. Tap a gray branch to clear it."
      </li>
      <li>"A dive visits five tanks. In each, the twig is one fork farther from the center."</li>
    </ul>
    <p class="keys">
      <shortcuts.KeyCaps keys="1"/> " to " <shortcuts.KeyCaps keys="5"/> " pick an animal, "
      <shortcuts.KeyCaps keys="l"/> " lights the lamp, " <shortcuts.KeyCaps keys="c"/>
      " looks closer, "
      <shortcuts.KeyCaps keys="s"/>
      " stills the water and "
      <shortcuts.KeyCaps keys="n"/>
      " moves on."
    </p>
    <button class="primary" on.click={on.close()}>"Back to the tank"</button>
  </dialog.Dialog>
}

view Example(title: Str, caption: Str, children: view()) {
  <figure>
    <svg viewBox="0 0 100 100" aria-hidden="true">children()</svg>
    <figcaption><b>{title}</b>{caption}</figcaption>
  </figure>
}
