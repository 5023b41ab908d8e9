// What the page's figures mean, and what they take for granted.

pub view Method() {
  <footer class="method">
    <Note title="A tester is a device">
      "A kiosk that signs in two thousand times is one tester, since it only shows that one kiosk works. A tester has failed if any of its sign-ins did. Those from builds before its combination's fix are set aside."
    </Note>
    <Note title="No trials, no number">
      "A combination with no testers is unknown. It borrows nothing from its neighbors, because a fault can hide in just one pairing of a system and a reader."
    </Note>
    <Note title="A rate is a ceiling">
      "It's the largest share of faulty devices that the testers could plausibly have missed. Ten passes in a large group still leave room for about one in four, at 95% confidence."
    </Note>
    <Note title="What a ceiling assumes">
      "It takes a combination's testers to be a random pick of its devices, which volunteers seldom are. The confidence is for each combination, and not for all of them at once."
    </Note>
  </footer>
}

view Note(title: Str, children: view()) {
  <div>
    <h2>{title}</h2>
    <p>children()</p>
  </div>
}
